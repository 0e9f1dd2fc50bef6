// Small layouts for generated tests.
import ./catalog
import ./layout { Layout, Piece }

pub table Sample       | disks: Int | width: Int | is_declustered: Bool {
  mirrors              | 4          | 2          | true
  fano                 | 7          | 3          | true
  wide                 | 5          | 4          | true
  affine               | 9          | 3          | true
  groups               | 6          | 3          | false
  groups_and_idle_disk | 7          | 3          | false
}

pub type FewStripes = Int where 1 <= it <= 60

pub fn Sample.layout(self, stripes: FewStripes) -> Layout {
  if not @is_declustered { return Layout.conventional(@disks, @width, stripes, 0) }
  found = catalog.find(@disks, @width) else panic("every sample has a design")
  Layout.declustered(found.design, stripes)
}

pub fn disks_of(layout: Layout, stripe: Int) -> List<Int> {
  List.filled_by(layout.width, position => layout.place(Piece { stripe, position }).disk)
}
