// The receipts of a load, on their way to standard output.
//
// A load holds the store's lock, and whoever reads its output may be waiting for that lock. So it
// posts its receipts here, without waiting for that reader, and another task prints them.
import io
import queue { Queue }
import tasks

pub shared port Outbox = Queue<Text> { handle }

pub fn empty() -> Queue<Text> { Queue<Text>.new(Size.largest()) }

fn handle(take request: queue.Request<Text>) -> queue.Response<Text> { Outbox.handle(request) }

// Once output has been lost, the receipts are dropped.
pub fn post(take receipts: Text) {
  _ = queue.put(handle, receipts)
  _ = tasks.yield_now()  // If the reader is ready, they're printed before the load goes on.
}

fn close() { queue.close(handle) }

// Closes the outbox when it's dropped.
unique type Closer {} cleanup close()

fn next() -> Text? {
  if queue.pop(handle) is :ok(receipts) { receipts } else { none }
}

// Prints all that's posted until the outbox is closed. Returns false if output was lost.
pub fn print_all() -> Bool {
  claim before io.write_stdout(text) { last next returned some(posted) and text == posted }

  // A load that fails cancels this task, but still owes the receipts of what it committed.
  tasks.uncanceled(forever, () => {
    while next() is some(receipts) {
      io.write_stdout(receipts) catch _ {
        close()
        return false
      }
    }

    true
  })
}

// Gives `input` to `work`, while another task prints what that posts. Returns its result, and false
// if output was lost.
pub fn print_during<T: Owned, R, E>(take input: T, work: fn(take T) -> R fails E) -> (R, Bool) {
  // A closure can't give away what it captures, but it can empty an optional.
  var unused = some(input)
  tasks.all(() => {
    _closer = Closer {}  // Whether the work succeeds or fails, the printing then has to end.
    work(unused.take() else panic("tasks.all calls each function once"))
  }, print_all)
}
