import ./fixtures { month, place, skilled, spouses, steady_office }

fn queue_names(routes: [Route]) -> List<Text> { routes.map(route => route.queue_name) }

test "a card names every queue that's open to it, and no other" {
  var office = steady_office()
  _ = office.add_family("Both", [place(spouses, "2020-01-01"), place(skilled, "2014-01-01")])
  _ = office.add_family("Second", [place(spouses, "2021-01-01"), place(skilled, "2014-01-01")])
  expect deal(office, month("2027-01")).map(card => queue_names(named_routes(card, none)))
    == [["Spouses", "Skilled"], ["Skilled"]]
}

test "a card names the chosen queue alone if that's open, and otherwise all that are" {
  var office = steady_office()
  blank = office.add_queue("Blank")
  places = [place(blank, "2010-01-01"), place(spouses, "2020-01-01"), place(skilled, "2014-01-01")]
  _ = office.add_family("Three", places)
  card = deal(office, month("2027-01"))[0]
  expect queue_names(named_routes(card, skilled)) == ["Skilled"]
  expect queue_names(named_routes(card, blank)) == ["Spouses", "Skilled"]
}
