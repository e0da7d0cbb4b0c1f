import ./listing { list_triangles }
import ./search { find_points }
import ./triangle { Triangle }

test "they have the list's first triangles in order, wherever a batch or a group ends" {
  count = each(1, lanes, lanes + 1, group_size, group_size + 1)
  listed = list_triangles(29_274, find_points(29_274, 100_000), 300) else panic("nothing was found")
  var batches = Batches(listed, count)
  for ids in listed.order[..count].chunks(lanes) {
    batch = batches.next()
    expect batch.sizes == ids.map(id => listed.entries[id].size)
    for lane, triangle in batch.triangles() {
      point = listed.lattice.point_at(listed.entries[ids[lane]].vector) else panic("a vector is 0")
      expect triangle.hypotenuse.top.digits == "{Triangle(point).hypotenuse.numerator}".bytes
    }
  }
}
