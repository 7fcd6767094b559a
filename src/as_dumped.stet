// The steps of --as-dumped that come before any output. It uses no files.
import ./implied
import ./links { Description, Link }
import ./refusals { Refusal }
import ./rehearsal { rehearse }
import ./sifter { Settings }
import ./slim { Slimmer }
import ./statements { Stretch }
import ./survey { Surveyor }

pub type Part = whole | rows(Stretch)

// Surveys the dump, takes links from it and rehearses it. Returns the Slimmer for its last reading.
// `read` passes on the chunks of a part of the dump. `report` is given each link from the dump
// before the rehearsal, so that those are seen even if it then refuses them.
pub fn prepare<E>(
  own: Description,
  settings: Settings,
  read: fn(Part, fn([u8]) fails Refusal) fails E,
  report: fn(Link),
) -> Slimmer {
  var surveyor = Surveyor(settings.dialect)
  read(:whole, chunk => surveyor.add(chunk))
  survey = surveyor.finish()

  description = implied.complete(own, survey, settings.start.table)
  for link in description.links_from_dump { report(link) }

  promised = rehearse(description, settings, survey, (rows, handle) => read(:rows(rows), handle))
  Slimmer(description, settings, promised)
}
