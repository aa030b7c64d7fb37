// Takes a master list apart into items and puts it together again, so that the rules about edits
// needn't know the kinds.
part of edits

pub type Kind = option | connector | splice | wire

// It borrows from its list, so taking one apart copies only the names.
pub type Item = option(read Name) | connector(read Point) | splice(read Point) | wire(read Wire)

type ItemKey = (Kind, Name)

// Each kind's items are in their list's order.
type ByKey = Map<ItemKey, Item>

fn Item.key(self) -> ItemKey {
  match self {
    :option(name) => (:option, name)
    :connector(point) => (:connector, point.name)
    :splice(point) => (:splice, point.name)
    :wire(wire) => (:wire, wire.name)
  }
}

fn by_key(list: MasterList) -> ByKey {
  claim every kind: Kind, name: Name { result.get((kind, name)) == item_in(list, kind, name) }

  var items = ByKey()
  items.reserve(list.options.size + list.connectors.size + list.splices.size + list.wires.size)
  add_all(edit items, list.options, name => :option(name))
  add_all(edit items, list.connectors, point => :connector(point))
  add_all(edit items, list.splices, point => :splice(point))
  add_all(edit items, list.wires, wire => :wire(wire))
  items
}

fn add_all<T: Copy + Owned>(edit items: ByKey, list: [T], as_item: fn(T) -> Item) {
  from list, as_item

  for at, each in list {
    invariant every key: ItemKey {
      added = list[..at].last_where(one => as_item(one).key() == key)
      items.get(key) == if added is some(one) { some(as_item(one)) } else { (old items).get(key) }
    }

    item = as_item(each)
    key = item.key()
    items[key] = item
  }
}

fn as_list(items: ByKey) -> MasterList {
  proved require every key: ItemKey {
    if items.get(key) is some(item) { item.key() == key }
  }

  claim if succeeds {
    every kind: Kind, name: Name { item_in(result, kind, name) == items.get((kind, name)) }
  }

  claim if fails obstacle { obstacle is :too_many(_) }

  var options = List<Name>()
  var connectors = List<Point>()
  var splices = List<Point>()
  var wires = List<Wire>()
  for _, item in items {
    invariant every kind: Kind, name: Name {
      item_among(options, connectors, splices, wires, kind, name)
        == if _rest.has((kind, name)) { none } else { items.get((kind, name)) }
    }

    match item {
      :option(name) => options.push(name)
      :connector(point) => connectors.push(point)
      :splice(point) => splices.push(point)
      :wire(wire) => wires.push(wire)
    }
  }

  MasterList {
    options: Items<Name>.of(options) else fail Obstacle.too_many(:option),
    connectors: Items<Point>.of(connectors) else fail Obstacle.too_many(:connector),
    splices: Items<Point>.of(splices) else fail Obstacle.too_many(:splice),
    wires: Items<Wire>.of(wires) else fail Obstacle.too_many(:wire),
  }
}
