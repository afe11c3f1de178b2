import ./fixtures { anns, book_of, date }
import ./records { Item }

test "letters go by character code, and then in the items' order" {
  items = [
    Item { ..anns("P2", "payroll"), joint: ["émile", "zoe"] },
    Item { ..anns("P1", "payroll"), joint: ["an", "Zed"] },
  ]
  letters = letters_of(review(book_of(items), date("2021-10-01")))
  expect letters.map(letter => "{letter.owner} {letter.item}").join(", ")
    == "Zed P1, an P1, ann P2, ann P1, zoe P2, émile P2"
}

test "nobody is listed before the window opens" {
  book = book_of([anns("P1", "payroll")])
  expect letters_of(review(book, date("2021-05-03"))) == []
  expect letters_of(review(book, date("2021-05-04"))).size == 1
}
