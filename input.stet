// An operator's or a subscriber's hold on a stream that it reads.
import ./cargo { Link }
import ./demand { End, Status, Stream }

// Once the stream has ended, this releases it and answers for it, so nothing can follow the end.
internal type Input<S: Stream> { stream: S, pub readonly end: End? = none }

internal fn Input.new(take stream: S) -> Input<S> { Input { stream } }

internal fn Input.pull(
  edit self,
  wanted: Size,
  edit out: Deque<S.Item>,
  link: Link<S.Cargo>,
) -> Status {
  claim old out.size <= out.size <= old out.size + wanted

  if @end is some(end) { return :ended(end) }
  status = @stream.pull(wanted, edit out, link)
  if status is :ended(end) {
    @stream.cancel(link)
    @end = end
  }

  status
}

// Releases the stream, which counts as complete from now on unless it had already ended.
internal fn Input.cancel(edit self, link: Link<S.Cargo>) {
  if @end is not none { return }
  @stream.cancel(link)
  @end = :complete
}
