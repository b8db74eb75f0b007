// Tells a keeper when its script's answer is whole, which is when every process has closed the
// script's output. Only the worker reads that pipe, so it says so by ending the keeper's input.
import exec
import system

pub port AnswerEnd {
  // Closes the keeper's own copy of the output, which would keep it from ever ending.
  let_go() -> done | failed
  wait() within forever -> reached | failed
}

default AnswerEnd = StandardStreams {}

type StandardStreams {}

StandardStreams is AnswerEnd {
  fn let_go(self) -> AnswerEnd.let_go {
    :ok(output) = Exec.standard_stream(:output) else return :failed
    Net.close(output)
    :done
  }

  fn wait(self) -> AnswerEnd.wait {
    match Stdin.read(1) {
      :closed => :reached
      :timed_out | :canceled => :timed_out
      :ok(_) | :failed(_) | :malformed => :failed
    }
  }
}
