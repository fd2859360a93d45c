// Tells connections apart. An id is never used again, so a new connection can't inherit a log.
must only panic explicitly

pub shared port Callers = CallerIds { next }

pub type CallerId { number: Size }

pub type CallerIds { issued: Size = 0 }

pub fn new() -> CallerIds { CallerIds {} }

pub fn CallerIds.next(edit self) -> CallerId {
  @issued += 1
  CallerId { number: @issued }
}
