// Holds requests back until this copy's start has finished. The server listens before it appoints
// the registrar, and mustn't answer anyone until its own address is the registrar's.
import error
import tasks
import server/http

pub locked port Startup = Progress { finish, is_finished }
default Startup = Progress {}

pub type Progress { has_finished: Bool = false }

const finished = tasks.Notify.new()

pub fn Progress.finish(edit self) {
  @has_finished = true
  finished.wake_all()
}

pub fn Progress.is_finished(self) -> Bool { @has_finished }

// Returns false if the wait is cut short.
pub fn wait_for_start() -> Bool { finished.wait_until(() => Startup.is_finished()) }

// Answers each request in the usual way, once the start has finished.
pub data AfterStart {}

pub AfterStart is http.Order<Text> {
  fn answer(self, edit arrived: http.Arrived<Text>, steps: http.OrderSteps<Text>) -> http.Response {
    if not wait_for_start() { fail error.unavailable("the server is still starting") }
    http.UsualOrder {}.answer(edit arrived, steps)
  }
}
