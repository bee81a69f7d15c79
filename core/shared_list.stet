// A list whose copies share their memory, which is what makes a revision cheap to keep.
//
// Items are stored in small pages, under two levels of tables. A copy shares all of those, and a
// write copies only the one page and the two tables above it, and only if they're still shared.

// Pages are small because an edit writes to a few dozen items that are far apart.
const page_size = 8
const table_size = 32
const book_size = page_size * table_size
const shelf_size = book_size * table_size

type Page<T: Copy + Owned> = Frozen<[T; page_size]>
type Book<T: Copy + Owned> = Frozen<[Page<T>; table_size]>
type Shelf<T: Copy + Owned> = Frozen<[Book<T>; table_size]>

pub type SharedList<T: Copy + Owned> { shelves: List<Shelf<T>>, pub readonly size: Size }

pub fn SharedList.new() -> SharedList<T> { SharedList { shelves: [], size: 0 } }

pub fn SharedList.filled(size: Size, item: T) -> SharedList<T> {
  SharedList { shelves: List.filled(size.ceil_div(shelf_size), shelf_of(item)), size }
}

pub fn SharedList.get(self, at: Size) -> read T {
  require at < @size

  book = @shelves[at / shelf_size].value[at / book_size % table_size]
  book.value[at / page_size % table_size].value[at % page_size]
}

pub fn SharedList.set(edit self, at: Size, take item: T) {
  require at < @size

  @shelves[at / shelf_size].edit_value(shelf => {
    shelf[at / book_size % table_size].edit_value(book => {
      book[at / page_size % table_size].edit_value(
        page => swap(edit page[at % page_size], edit item)
      )
    })
  })
}

pub fn SharedList.push(edit self, take item: T) {
  if @size == @shelves.size * shelf_size { @shelves.push(shelf_of(item)) }
  @size += 1
  @set(@size - 1, item)
}

// All of the shelf's pages are one shared page, until they're written to.
fn shelf_of<T: Copy + Owned>(item: T) -> Shelf<T> {
  page = Frozen.of([item; page_size])
  book = Frozen.of([page; table_size])
  Frozen.of([book; table_size])
}
