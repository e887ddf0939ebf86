#!/bin/sh
# An app can't make a stream of its source without a crossing, since a read of that could wait.
set -eu
mkdir -p tmp
folder=$(mktemp -d tmp/misuse.XXXXXX)
trap 'rm -r "$folder"' EXIT

# Checks an app that reads the stream $1.
check() {
  cat > "$folder/app.stet" <<END
import tasks
import demand { Items, Outlet, Progress, Source, Stream }
import demand/hub { Hub }

type Slow {}

Slow is Items, Source {
  Item = Int

  fn fetch(edit self, edit outlet: Outlet<Int>) -> Progress {
    _ = tasks.sleep(1s)
    outlet.send(1)
    :more
  }
}

fn main() {
  stream = $1
  with Hub = stream.hub(1) {
    stream.run(0, (edit screen) => { _ = screen.try_next() })
  }
}
END
  stet check "$folder/app.stet" > "$folder/report" 2>&1
}

expect_refused() {
  if check "$1"; then
    echo "this should be refused: $1"
    exit 1
  fi
}

check 'demand.from_source(Slow {}, 0)' || { cat "$folder/report"; exit 1; }
expect_refused 'demand.Fetching<Slow>.new(Slow {})'
expect_refused 'demand.Fetching<Slow>.new(Slow {}).zip(demand.range(0, 9)).on_thread(0)'
expect_refused 'demand.Fetching<Slow> { source: Slow {} }'
