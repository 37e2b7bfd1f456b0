// Carries out a member's requests. A change is on disk before its reply is made.
import error
import ./collection { Collection }
import ./protocol { Request }
import ./rejection { Rejection }
import ./replies
import ./state

pub fn respond(collection: Collection, member: Str, request: Request) -> List<u8> fails Rejection {
  run(collection, member, request) catch error.Error(failure) {
    Log.line("can't save a change: {failure}")
    fail Rejection.down
  }
}

fn run(collection: Collection, member: Str, request: Request) -> List<u8> {
  layout = collection.layout
  reply: Text = match request {
    :info => replies.info(collection)
    :files => replies.files(collection)
    :select(ranking) => {
      replies.plan(layout, state.update(member, download => download.select(layout, ranking)))
    }
    :plan => replies.plan(layout, state.download_of(member))
    :quit => replies.ok
  }

  reply.into_bytes()
}
