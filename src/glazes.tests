// Runs the real main on glazes that are typed in different ways.
import server/scenarios { write_file }
import ./helpers { sample_stock, with_line }
import ./machine_helpers { complaint, pull_list_after, start, with_pins, with_samples }

// Text that's pasted from a PDF or a file's name often has an accent as a character of its own, and
// text from a word processor has spaces that don't break.
test "a glaze is the panel's, however its accents, spaces and capitals were typed" with scenarios {
  (in_panel, in_stock) = each(
    ("estanífero", "estani\u{301}fero"),
    ("tin white", "tin\u{a0}white"),
    ("glossy", "glossy\u{a0}"),
    ("weiß", "WEISS"),
  )
  with_samples(() => {
    details = "\n copies 1\n size 140 x 140\n w\n glaze"
    write_file("stock.txt", "color w white\ntile odd{details} matte\ntile twin{details} {in_stock}")
    write_file("panel.txt", "title Rua das Flores\nsize 140 x 140\nglaze {in_panel}\nlayout\n _")
    program = start()
    program.type_text("\r\rq")
    expect program.wait_for_exit(1s) == 0
    expect program.stdout().contains("A1   twin      0°  no edge confirms it\n")
  })
}

test "a comment after a glaze is refused, but a glaze can have a number" with scenarios {
  with_samples(() => {
    write_file("stock.txt", with_line(sample_stock, 14, "  glaze glossy # checked"))
    expect complaint(with_pins) == "tilegap: stock.txt:14: a comment needs a line of its own\n"
    write_file("stock.txt", with_line(sample_stock, 14, "  glaze cobalt #2"))
    expect pull_list_after(start(with_pins), "\r\r")
      .contains("B2   estrela    0°  cobalt #2 glaze\n")
  })
}

test "the glaze Weiß is shown as weiß" with scenarios {
  with_samples(() => {
    write_file("stock.txt", with_line(sample_stock, 14, "  glaze Weiß"))
    list = pull_list_after(start(with_pins), "\r\r")
    expect list.contains("140 x 140  weiß ") and list.contains("B2   estrela    0°  weiß glaze\n")
  })
}
