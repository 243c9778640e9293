import ./class_order { for_reading }
import ./order { sketch }

test "a whole word is missed only if the class can't read it, but a letter unless it was taught" {
  own = sketch("a:1 m:1 b:2 n:3 g:3 o:9", "go:2 a:1 o:1")
  next = sketch("a:1 m:1 b:2 n:2 g:2 o:3 ng:4 q", "mama:1 go:1 nga:1 no:2 bo:5")
  expect missed(for_reading(own, next), 3, next, 4) == sketch("o:3 ng:4", "nga:1 no:2").items
}

test "the lesson that's suggested is never past the order's last, or before 1" {
  own = sketch("a:1 m:2 p:3")
  expect suggested_lesson(own, 3, sketch("a:1 m:2 y")) == 2
  expect suggested_lesson(own, 2, sketch("p:9 a:1 m:4")) == 8
  expect suggested_lesson(own, 2, sketch(each("p:1 a:2", "p:2 a:3", "a m", ""))) == 1
}
