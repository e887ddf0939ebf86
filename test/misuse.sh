#!/bin/sh
# An app can't read a source that waits, except through a crossing.
set -eu
mkdir -p tmp
folder=$(mktemp -d tmp/misuse.XXXXXX)
trap 'rm -r "$folder"' EXIT

# Checks an app that reads the stream $1.
check() {
  cat > "$folder/app.stet" <<END
import tasks
import demand { Items, Outlet, Progress, Source, Stream }
import demand/hub { Hub }

type Slow {}

Slow is Items, Source {
  Item = Int

  fn fetch(edit self, edit outlet: Outlet<Int>) -> Progress {
    _ = tasks.sleep(1s)
    outlet.send(1)
    :more
  }
}

fn main() {
  stream = $1
  with Hub = stream.hub(1) {
    stream.run(0, (edit screen) => { _ = screen.try_next() })
  }
}
END
  stet check "$folder/app.stet" > "$folder/report" 2>&1
}

# Expects the error $1 for the stream $2.
expect_refused() {
  if check "$2" || ! grep -q "error: $1:" "$folder/report"; then
    echo "this should be refused with the error '$1': $2"
    cat "$folder/report"
    exit 1
  fi
}

check 'demand.from_source(Slow {}, 0)' || { cat "$folder/report"; exit 1; }
expect_refused waits 'demand.Fetching<Slow>.new(Slow {})'
expect_refused waits 'demand.Fetching<Slow>.new(Slow {}).zip(demand.range(0, 9)).on_thread(0)'
expect_refused waits 'demand.merge_all([demand.Fetching<Slow>.new(Slow {})]).on_thread(0)'
expect_refused waits 'demand.Fetching<Slow>.new(Slow {}).retry(1, 0s, 0s).on_thread(0)'
expect_refused private-field 'demand.Fetching<Slow> { source: Slow {} }'
