test "a shortlist has the texts that sort first, and counts them all" (texts: List<Text>) {
  var shortlist = Shortlist.new(each(0, 1, 5))
  for text in texts { shortlist.add(text) }
  expect shortlist.first == texts.sorted().first_items(shortlist.room)
  expect shortlist.count == texts.size
}
