test "a text area grows to whole pixels" {
  printer = Printer { dpi: 254, min_line: 0.1 }
  expect TextArea { x: 1.099, y: 2, width: 3, height: 4.001 }.pixels(printer)
    == Rect { left: 10, top: 20, right: 41, bottom: 61 }
}
