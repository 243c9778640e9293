import ./order { sketch }

fn bracketed(text: Str, lesson: Lesson) -> Text {
  order = sketch("a:1 m:1 n:2 g:3 o:4 ng:9 w", words: "mango:5")
  find(order, text, lesson)
    .map(run => if run.obstacle is some(letter) {
      "{run.unmarked}[{letter.written}]"
    } else {
      run.unmarked
    })
    .join("")
}

test bracketed {
  "", 1               => ""
  "Na go!", 2         => "Na [g][o]!"
  "Na go!", 3         => "Na g[o]!"
  "gnaNGan", 8        => "gna[NG]an"
  "mango mangoa", 4   => "ma[ng]o ma[ng]oa"
  "mango mangoa", 5   => "mango ma[ng]oa"
  "‘wa’a’, 3 má", 200 => "‘[w]a[’]a’, [3] m[á]"
}
