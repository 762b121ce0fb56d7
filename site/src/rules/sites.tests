import ./helpers { link }
import ./network { Network, Service }
import ./samples
import ./separations { Separation }

test "every sample reads back as it was saved" {
  for saved in samples.samples { expect json.try_decode<Site>(json.encode(saved)) == saved }
}

test "a file that's edited to break a separation loads with that separation waiting" {
  apart = Separation { from: :guests, to: :till }
  text = json.encode(Site {
    name: "Inn",
    plan: Plan(Network { services: [link(:guests, :printer)] }, [apart]),
  })

  loaded = json.decode<Site>(text.replace("printer", "till"))
  expect loaded.plan.waiting == [apart] and loaded.plan.in_force.is_empty()
}

test "a site with an old and a new edition of one part still loads" {
  editions =
    [link(:guests, :printer), link(:guests, :screens)].map(it => Service { ..it, name: "Part" })
  saved = Site { name: "Inn", plan: Plan(Network { services: editions }, []) }
  expect json.try_decode<Site>(json.encode(saved)) == saved
}
