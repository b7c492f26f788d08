import ../input/listing
import ../pass/flow { flows_of }
import ../testing/samples { listing_of, writer }

test "a region has to have its start, and all that comes after anything in it" {
  // Groups are numbered as their accesses appear. From the store to y, there's no way to x.
  source = listing_of([writer, "load r0, x; load r0, y; store z, 1", "load r0, z"])
  sharing = Sharing(flows_of(listing.parse(source)))
  exits = exits_of(sharing)
  whole = Region { entered: BitSet.of([1, 3, 4, 5]), left: BitSet.of([1, 4]) }
  expect confines(sharing, exits, whole, 1)
  expect not confines(sharing, exits, whole, 0)

  for group in whole.entered.iter() {
    var region = copy whole
    region.entered.remove(group)
    expect not confines(sharing, exits, region, 1)
  }

  expect not confines(sharing, exits, Region { ..whole, left: BitSet.of([1]) }, 1)
}
