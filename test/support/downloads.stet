// A source of one number, for the programs in test/.
import demand { Failure, Fetched, Items, Outlet, Progress, Source, Thread, from_source }
import tasks

pub const offline = Failure { code: "offline" }

// One that `yields` lets its thread's other tasks run before it arrives.
pub type Fate = arrives | yields | breaks_down | stalls

pub data Download { number: Int, fate: Fate }

pub Download is Items, Source {
  Item = Int

  fn fetch(edit self, edit outlet: Outlet<Int>) -> Progress fails Failure {
    match @fate {
      :arrives => outlet.send(@number)
      :yields => {
        _ = tasks.sleep(0s)
        outlet.send(@number)
      }
      :breaks_down => fail offline
      :stalls => _ = tasks.sleep(1h)
    }

    :complete
  }
}

pub fn download(number: Int, fate: Fate, thread: Thread) -> Fetched<Download> {
  from_source(Download { number, fate }, thread, buffer: 1)
}
