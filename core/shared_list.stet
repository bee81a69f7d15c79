// A list whose copies share their memory, which is what makes a revision cheap to keep.
//
// Items are stored in small pages, under two levels of tables. A copy shares all of those, and a
// write copies only the one page and the two tables above it, and only if they're still shared.

// Pages are small because an edit writes to a few dozen items that are far apart.
const page_size = 8
const table_size = 32
const book_size = page_size * table_size
const shelf_size = book_size * table_size

type Page<T: Copy + Owned> = Frozen<[T; page_size]>
type Book<T: Copy + Owned> = Frozen<[Page<T>; table_size]>
type Shelf<T: Copy + Owned> = Frozen<[Book<T>; table_size]>

// `items` is the plain list that this one stands for, in proofs.
pub type SharedList<T: Copy + Owned> {
  shelves: List<Shelf<T>>,
  pub readonly size: Size,
  pub readonly items: ProofOnly<List<T>>,
}
  claim @items.size == @size and @size <= @shelves.size * shelf_size
  claim every at in 0..@size { identical(slot(@shelves, at), @items[at]) }

pub fn SharedList.new() -> SharedList<T> {
  claim result.size == 0

  SharedList { shelves: [], size: 0, items: proof_only([]) }
}

pub fn SharedList.filled(size: Size, item: T) -> SharedList<T> {
  shelves = List.filled(size.ceil_div(shelf_size), shelf_of(item))
  SharedList { shelves, size, items: proof_only(range_list(0, size).map(_ => item)) }
}

pub fn SharedList.get(self, at: Size) -> read T {
  require at < @size
  claim identical(result, @items[at])

  slot(@shelves, at)
}

pub fn SharedList.set(edit self, at: Size, take item: T) {
  require at < @size
  claim identical(@items, (old @items).with_item_at(at, old item))

  @items = proof_only(@items.with_item_at(at, item))
  write(edit @shelves, at, item)
}

pub fn SharedList.push(edit self, take item: T) {
  claim identical(@items, old @items + [old item])

  @items = proof_only(@items + [item])
  if @size == @shelves.size * shelf_size { @shelves.push(shelf_of(item)) }
  write(edit @shelves, @size, item)
  @size += 1
}

fn slot<T: Copy + Owned>(shelves: [Shelf<T>], at: Size) -> read T {
  book = shelves[at / shelf_size].value[at / book_size % table_size]
  book.value[at / page_size % table_size].value[at % page_size]
}

fn write<T: Copy + Owned>(edit shelves: List<Shelf<T>>, at: Size, take item: T) {
  require at < shelves.size * shelf_size
  claim shelves.size == old shelves.size and identical(slot(shelves, at), old item)
  claim every other: Size {
    if other != at and other < shelves.size * shelf_size {
      identical(slot(shelves, other), slot(old shelves, other))
    }
  }

  shelves[at / shelf_size].edit_value(shelf => {
    shelf[at / book_size % table_size].edit_value(book => {
      book[at / page_size % table_size].edit_value(
        page => swap(edit page[at % page_size], edit item)
      )
    })
  })
}

// All of the shelf's pages are one shared page, until they're written to.
fn shelf_of<T: Copy + Owned>(item: T) -> Shelf<T> {
  page = Frozen.of([item; page_size])
  book = Frozen.of([page; table_size])
  Frozen.of([book; table_size])
}
