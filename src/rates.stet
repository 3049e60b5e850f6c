// A server's stated rate, such as "60/1m", and the spacing of requests that stays under it.
import time

pub data Rate { requests: Requests, per: Period }

// These are the most that rate_limit can count.
pub type Requests = Int where 1 <= it <= 0x7fff_ffff
pub type Period = Duration where 0s < it <= 8760h

// Reads "60/1m", or "60/m" or "60/minute".
pub fn read(text: Str) -> Rate? {
  (requests, some(period)) = text.cut('/') else return none
  per = try (time.parse_duration(period) else time.parse_duration("1{period}"))
  Rate { requests: try Requests.of(try requests.parse_digits(10)), per: try Period.of(per) }
}

// Returns how long to leave between requests. Even spacing stays under the rate however the server
// counts, which a burst might not.
pub fn Rate.gap(self) -> Duration {
  // One request too many would take longer than the period, and no shorter gap would ensure that.
  claim result.micros() * @requests > @per.micros()
  claim (result.micros() - 1) * @requests <= @per.micros()

  @per / @requests + 1us
}

expect read(each("60/1m", "60/m", "60/minute", "60/60s")) == Rate { requests: 60, per: 1m }

expect read(each("", "60", "60/", "0/1s", "-1/1s", "1.5/1s", "1/0s", "1/-1s", "1/5", "1/2y"))
  is none

expect Rate { requests: 3, per: 1s }.gap() == 333_334us
