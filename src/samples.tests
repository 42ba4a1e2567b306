// Values and helpers that several modules' tests share.
import sim
import tasks
import time { Date }
import ./lots { Certificate, Fertility, Source }
import ./names { Name }

pub fn day(text: Str) -> Date { Date.parse(text) else panic("a test gives a real date") }

pub fn fish(strain: Str, fertility: Fertility) -> Source {
  Source { name: "{fertility} {strain}", strain, fertility, certificates: [] }
}

pub fn certified(take source: Source, disease: Str, issued: Str, expires: Str) -> Source {
  source.certificates.push(Certificate { disease, issued: day(issued), expires: day(expires) })
  source
}

// Sterile rainbows that are certified free of IPN all through 2027.
pub fn healthy_fish(name: Name) -> Source {
  Source { ..certified(fish("rainbow", :sterile), "IPN", "2027-01-01", "2027-12-31"), name }
}

// Whether the call panics, which is how the library refuses a caller's mistake.
pub fn panics(call: fn()) -> Bool {
  sim.allow_panics(1)
  tasks.isolated(() => call()) catch tasks.StopReport { reason: :panic, .. } { return true }
  false
}
