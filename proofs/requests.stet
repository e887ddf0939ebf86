// No stream passes on more items than it was asked for.
part of proved

// These are the three ways to ask for items. Each returns how many the stream passed on.

fn count_pulled<S: Stream>(
  edit stream: S,
  wanted: Size,
  edit budget: Budget,
  link: Link<S.Cargo>,
) -> Int {
  claim result <= wanted

  var count = 0
  _ = stream.pull(wanted, edit budget, _ => count += 1, link)
  count
}

fn count_sifted<S: Stream>(
  edit stream: S,
  wanted: Size,
  edit budget: Budget,
  link: Link<S.Cargo>,
) -> Int {
  claim result <= wanted

  var count = 0
  _ = stream.sift(wanted, edit budget, item => {
    count += 1
    item
  }, link)

  count
}

fn count_filled<S: Stream>(
  edit stream: S,
  wanted: Size,
  edit budget: Budget,
  link: Link<S.Cargo>,
) -> Int {
  claim result <= wanted

  var batch = List<S.Item>()
  _ = stream.fill(wanted, edit budget, edit batch, link)
  batch.size
}

// Subscriptions and most operators read through an Input. Once its stream has ended or been
// canceled, it passes on nothing more, even if the stream would.
pub fn count_from_input(
  edit input: Input<Arbitrary>,
  wanted: Size,
  edit budget: Budget,
  link: Link<NoCargo>,
) -> (Int, Status) {
  claim result.0 <= wanted
  claim (result.1 is :ended(_)) == (input.end is not none)
  claim if (old input).end is not none { result.0 == 0 and identical(input.end, (old input).end) }

  var count = 0
  status = input.pull(wanted, edit budget, _ => count += 1, link)
  (count, status)
}

// A new operator needs a field here, and a line below. A zip's law is in zipping.stet.
pub data EveryStream {
  arbitrary: Arbitrary,
  range: Range,
  listed: Listed<Int>,
  fetching: Fetching<ArbitrarySource>,
  mapped: Mapped<Arbitrary, Int>,
  filtered: Filtered<Arbitrary>,
  merged: Merged<Arbitrary>,
  crossed: Crossed<Arbitrary>,
  one_of: OneOf<Arbitrary, Arbitrary>,
  concatenated: Concatenated<Arbitrary, Arbitrary>,
  switched: Switched<Arbitrary, Arbitrary>,
  with_fallback: WithFallback<Arbitrary, Arbitrary>,
  retried: Retried<Arbitrary>,
  rerun: Rerun<Arbitrary>,
  timed: Timed<Arbitrary>,
}

// Has the laws proved for each kind of stream, in any state and whatever the hub replies.
pub fn ask_every_stream(
  edit streams: EveryStream,
  wanted: Size,
  edit budget: Budget,
  link: Link<NoCargo>,
  lane_link: Link<Parcel<Arbitrary>>,
  pair_link: PairLink,
  timer_link: TimerLink,
) {
  _ = count_pulled(edit streams.range, wanted, edit budget, link)
  _ = count_pulled(edit streams.listed, wanted, edit budget, link)
  _ = count_pulled(edit streams.fetching, wanted, edit budget, link)
  _ = count_pulled(edit streams.mapped, wanted, edit budget, link)
  _ = count_pulled(edit streams.filtered, wanted, edit budget, link)
  _ = count_pulled(edit streams.merged, wanted, edit budget, link)
  _ = count_pulled(edit streams.crossed, wanted, edit budget, lane_link)
  _ = count_pulled(edit streams.one_of, wanted, edit budget, pair_link)
  _ = count_pulled(edit streams.concatenated, wanted, edit budget, pair_link)
  _ = count_pulled(edit streams.switched, wanted, edit budget, pair_link)
  _ = count_pulled(edit streams.with_fallback, wanted, edit budget, pair_link)
  _ = count_pulled(edit streams.retried, wanted, edit budget, timer_link)
  _ = count_pulled(edit streams.rerun, wanted, edit budget, timer_link)
  _ = count_pulled(edit streams.timed, wanted, edit budget, timer_link)

  // Arbitrary has the trait's own `sift` and `fill`, which only pull. The others replace one.
  _ = count_sifted(edit streams.arbitrary, wanted, edit budget, link)
  _ = count_sifted(edit streams.filtered, wanted, edit budget, link)
  _ = count_sifted(edit streams.crossed, wanted, edit budget, lane_link)
  _ = count_filled(edit streams.arbitrary, wanted, edit budget, link)
  _ = count_filled(edit streams.fetching, wanted, edit budget, link)
}
