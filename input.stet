// An operator's or a subscriber's hold on a stream that it reads.
import ./budget { Budget }
import ./cargo { Link }
import ./demand { Emit, End, Status, Stream }

// Once the stream has ended, this releases it and answers for it, so nothing can follow the end.
internal type Input<S: Stream> { pub readonly stream: S, pub readonly end: End? = none }

internal fn Input.new(take stream: S) -> Input<S> { Input { stream } }

internal inline fn Input.pull(
  edit self,
  wanted: Size,
  edit budget: Budget,
  emit: Emit<S.Item>,
  link: Link<S.Cargo>,
) -> Status {
  if @end is some(end) { return :ended(end) }
  status = @stream.pull(wanted, edit budget, emit, link)
  if status is :ended(end) { @finish(end, link) }
  status
}

internal inline fn Input.fill(
  edit self,
  wanted: Size,
  edit budget: Budget,
  edit batch: List<S.Item>,
  link: Link<S.Cargo>,
) -> Status {
  if @end is some(end) { return :ended(end) }
  status = @stream.fill(wanted, edit budget, edit batch, link)
  if status is :ended(end) { @finish(end, link) }
  status
}

internal inline fn Input.has_spare(self) -> Bool {
  claim if result { @end is none }

  @end is none and @stream.has_spare()
}

internal inline fn Input.take_spare(edit self) -> S.Item { @stream.take_spare() }

// Releases the stream, which counts as complete from now on unless it had already ended.
internal fn Input.cancel(edit self, link: Link<S.Cargo>) {
  if @end is none { @finish(:complete, link) }
}

fn Input.finish(edit self, take end: End, link: Link<S.Cargo>) {
  @stream.cancel(link)
  @end = end
}
