// A seal may come from a server of the last build, so what's hashed mustn't change.
test "a seal is the hash of the same text in every build" {
  basis = ImpactBasis {
    draft: Revision { number: 2, stamp: "a" },
    master: Revision { number: 7, stamp: "b" },
    variants: [Variant { id: 1, plant_id: 3, name: "Comfort", options: ["mirror"] }],
    lines: [Line { id: 4, plant_id: 3, name: "North" }],
  }

  sealed = `{"draft":{"number":2,"stamp":"a"},"master":{"number":7,"stamp":"b"},`
    + `"variants":[{"id":1,"plant_id":3,"name":"Comfort","options":["mirror"]}],`
    + `"lines":[{"id":4,"plant_id":3,"name":"North"}]}`
  expect basis.seal() == codec.hex(sha256.sha256(sealed))
}
