import ./helpers { Pick, device, link, model_hops, network_of }

test "a route hops through services and shared zones, in their direction only" {
  hotel = Network { services: [link(:guests, :printer), link(:front_desk, :terminals)] }
    .with_device(:printer, :office)
    .with_device(:front_desk, :office)
  expect find_route(hotel, :guests, :terminals) == [:guests, :printer, :front_desk, :terminals]
  expect find_route(hotel, :terminals, :guests) is none
  expect find_route(hotel.with_device(:printer, :own), :guests, :terminals) is none
}

test "two devices that each have their own zone aren't joined" {
  apart = Network {}.with_device(:printer, :own).with_device(:till, :own)
  expect find_route(apart, :printer, :till) is none
}

test "a port that's open to the internet is open to vendors, and to guests who browse" {
  exposed = Network { services: [link(:internet, :recorder), link(:guests, :internet)] }
  expect find_route(exposed, :it_support, :recorder) == [:it_support, :recorder]
  expect find_route(exposed, :guests, :recorder) == [:guests, :internet, :recorder]
  expect find_route(exposed, :till, :recorder) is none
}

test "a route is as short as the model's" (
  links: List<(Pick, Pick)>,
  places: List<(Pick, Bool)>,
  from: Pick,
  to: Pick,
) {
  given = network_of(links, places)
  hops = find_route(given, device(from), device(to)).map(route => Int(route.size) - 1)
  expect hops == model_hops(given, device(from), device(to))
}
