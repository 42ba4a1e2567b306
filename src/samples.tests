// Values that several modules' tests share.
import time { Date }
import ./lots { Certificate, Fertility, Source }

pub fn day(text: Str) -> Date { Date.parse(text) else panic("a test gives a real date") }

pub fn fish(strain: Str, fertility: Fertility) -> Source {
  Source { name: "{fertility} {strain}", strain, fertility, certificates: [] }
}

pub fn certified(take source: Source, disease: Str, issued: Str, expires: Str) -> Source {
  source.certificates.push(Certificate { disease, issued: day(issued), expires: day(expires) })
  source
}
