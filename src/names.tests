test "a name shrinks a column at a time" {
  expect [7, 6, 5, 4, 3, 2, 1, 0, -1].map(room => fit("abcdef", room))
    == ["abcdef", "abcdef", "ab…ef", "a…ef", "a…f", "…f", "…", "", ""]
}

test "a stream's number goes last" {
  id = StreamId { queue: "orders", number: 123 }
  expect [10, 9, 6, 5, 4].map(room => fit_stream(id, room))
    == ["orders/123", "orde…/123", "o…/123", "…/123", "o…23"]
}

test "a flag isn't split, and nor is a number whose slash joins the letter before it" {
  expect fit("🇫🇷🇩🇪🇮🇹🇪🇸", 6) == "🇫🇷…🇪🇸"
  expect fit_stream(StreamId { queue: "orders\u{600}", number: 1 }, 4) == "o…\u{600}/1"
}
