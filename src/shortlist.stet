// Counts any number of texts, and keeps only the few that sort first, whatever order they come in.
pub type Shortlist {
  pub readonly room: Size,
  pub readonly first: List<Text>,
  pub readonly count: Int,
}
  claim @first.size == min(@count, @room)

pub fn Shortlist.new(room: Size) -> Shortlist { Shortlist { room, first: [], count: 0 } }

pub fn Shortlist.add(edit self, text: Str) {
  claim @count == old @count + 1 and @room == old @room

  @count += 1
  at = @first.partition_point(kept => kept <= text)
  if at < @room {
    @first.insert(at, text)
    @first.truncate(@room)
  }
}
