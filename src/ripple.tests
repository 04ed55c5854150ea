import ./samples { book_of, sketch_page }

// "-2" is the removal of page 2.
fn planned(current: Str, target: Str) -> Text {
  plan(book_of(current), book_of(target))
    .map(step => {
      if step.page is some(page) { sketch_page(step.name, page) } else { "-{step.name.label()}" }
    })
    .join(" ")
}

test "an addition is written from the last page back" {
  expect planned("1:bc 2:de 3:f", "1:ab 2:cd 3:ef") == "3:ef 2:cd 1:ab"
}

test "a removal is written from the first page on" {
  expect planned("1:ab 2:cd 3:ef", "1:bc 2:de 3:f") == "1:bc 2:de 3:f"
}

test "a page that's dropped goes only after its students have moved" {
  expect planned("1:ab 2:cd", "2:ab 3:cd") == "3:cd 2:ab -1"
}

test "pages that don't change aren't written" {
  expect planned("1:ab 2:cd 3:f", "1:ab 2:cd 3:ef") == "3:ef"
}

test "a cycle of moves parks one student on the overflow page" {
  expect planned("1:zb 2:cd 3:ef", "1:bc 2:de 3:fz") == "overflow:c 2:de 3:fz 1:bc -overflow"
}

test "a run that was cut short is finished without parking anyone again" {
  expect planned("1:zb 2:de 3:ef overflow:c", "1:bc 2:de 3:fz") == "3:fz 1:bc -overflow"
}

test "whoever is only on the overflow page stays there when others join" {
  expect planned("1:b 2:a overflow:c", "1:a 2:b 3:c") == "overflow:ca 2:b 1:a 3:c -overflow"
}

// Five students, each on any one of three pages, or on none (0).
type Seat = Int where 0 <= it <= 3
type Seating = [Seat; 5]

fn letters_at(seat: Int, seatings: [Seating]) -> Text {
  "abcde".char_list()
    .filter(letter => seatings.any(seating => seating[Int(letter) - Int('a')] == seat))
    .map(letter => "{letter}")
    .join("")
}

// With several seatings, a student may be on several pages.
fn seated(seatings: [Seating]) -> Text {
  [1, 2, 3]
    .map(seat => "{seat}:{letters_at(seat, seatings)}")
    .filter(page => not page.ends_with(":"))
    .join(" ")
}

test "from any book, nobody is left out after any step" (
  before: Seating,
  copies: Seating?,
  has_overflow: Bool,
  after: Seating,
) {
  overflow = if has_overflow { " overflow:{letters_at(0, [before])}" } else { "" }
  var book = book_of(seated([before, copies else before]) + overflow)
  target = book_of(seated([after]))
  continuing = ids_in(book).intersection(ids_in(target))
  for step in plan(book, target) {
    if step.page is some(page) { book[step.name] = page } else { _ = book.swap_remove(step.name) }
    expect ids_in(book).has_all(continuing)
  }

  expect book == target
}

test "the overflow page is used only when no order of the pages would do" (
  before: Seating,
  after: Seating,
) {
  turns = [[1, 2, 3], [1, 3, 2], [2, 1, 3], [2, 3, 1], [3, 1, 2], [3, 2, 1]]
  has_safe_order = turns.any(turn => [0, 1, 2, 3, 4].all(student => {
    (giver, receiver) = (before[student], after[student])
    giver == 0 or receiver == 0 or turn[receiver - 1] <= turn[giver - 1]
  }))

  expect planned(seated([before]), seated([after])).contains("overflow") == not has_safe_order
}
