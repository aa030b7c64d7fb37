// Takes a master list apart into items and puts it together again, so that the rules about edits
// needn't know the kinds.
part of edits

pub type Kind = option | connector | splice | wire
pub type Item = option(Name) | connector(Point) | splice(Point) | wire(Wire)

type ItemKey = (Kind, Name)

// Each kind's items are in their list's order.
type ByKey = Map<ItemKey, Item>

fn Item.key(self) -> ItemKey {
  match self {
    :option(name) => (:option, name)
    :connector(point) => (:connector, point.name)
    :splice(point) => (:splice, point.name)
    :wire(wire) => (:wire, wire.name)
  }
}

fn by_key(take list: MasterList) -> ByKey {
  claim every kind: Kind, name: Name { result.get((kind, name)) == item_in(old list, kind, name) }

  var items = ByKey()
  add_all(edit items, take list.options, name => :option(name))
  add_all(edit items, take list.connectors, point => :connector(point))
  add_all(edit items, take list.splices, point => :splice(point))
  add_all(edit items, take list.wires, wire => :wire(wire))
  items
}

fn add_all<T: Copy + Owned>(edit items: ByKey, take list: List<T>, as_item: fn(take T) -> Item) {
  for at, each in take list {
    invariant every key: ItemKey {
      added = (old list)[..at].last_where(one => as_item(one).key() == key)
      items.get(key) == if added is some(one) { some(as_item(one)) } else { (old items).get(key) }
    }

    item = as_item(each)
    key = item.key()
    items[key] = item
  }
}

fn as_list(items: ByKey) -> MasterList {
  proved require every key: ItemKey {
    if items.get(key) is some(item) { item.key() == key }
  }

  claim if succeeds {
    every kind: Kind, name: Name { item_in(result, kind, name) == items.get((kind, name)) }
  }

  claim if fails obstacle { obstacle is :too_many(_) }

  var options = List<Name>()
  var connectors = List<Point>()
  var splices = List<Point>()
  var wires = List<Wire>()
  for _, item in items {
    invariant every kind: Kind, name: Name {
      item_among(options, connectors, splices, wires, kind, name)
        == if _rest.has((kind, name)) { none } else { items.get((kind, name)) }
    }

    match item {
      :option(name) => options.push(name)
      :connector(point) => connectors.push(point)
      :splice(point) => splices.push(point)
      :wire(wire) => wires.push(wire)
    }
  }

  MasterList {
    options: Items<Name>.of(options) else fail Obstacle.too_many(:option),
    connectors: Items<Point>.of(connectors) else fail Obstacle.too_many(:connector),
    splices: Items<Point>.of(splices) else fail Obstacle.too_many(:splice),
    wires: Items<Wire>.of(wires) else fail Obstacle.too_many(:wire),
  }
}
