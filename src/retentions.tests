test "a bare time covers every queue that isn't named, in either order" {
  stated = parse(each(["orders=24h", "7d", "a=1h30m"], ["7d", "a=PT90M", "orders=1d"]))
  expect stated.of_queue("orders") == 24h and stated.of_queue("a") == 90m
  expect stated.of_queue(each("mail", "Orders")) == 24h * 7
  expect parse(["orders=24h"]).of_queue("mail") is none
}

test "a queue's name ends at the last =" {
  expect parse(["a=b=1h"]) == Retentions { named: Map.of_pairs([("a=b", 1h)]) }
}

test "each mistake in a retention has its reason" {
  expect parse(["=1h"]) fails :empty_name
  expect parse([each("orders", "orders=", "orders=5", "", "1h=orders")]) fails :bad_time
  expect parse([each("orders=0s", "0s", "orders=-1h", "-1h")]) fails :not_above_zero
  expect parse(["orders=1h", "mail=1h", "orders=1h"]) fails :named_twice
  expect parse(["1h", "mail=1h", each("1h", "2h")]) fails :two_bare_times
}
