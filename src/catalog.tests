import ./availability { Service }
import ./hours { Hours }
import ./travel { Place }

fn gathered(take pharmacies: List<Pharmacy>) -> List<Pharmacy> {
  var catalog = Catalog()
  catalog.add_circle(Circle { pharmacies })
  catalog.pharmacies.values()
}

fn quay() -> Pharmacy {
  Pharmacy {
    id: "a",
    name: "Quay",
    address: "1 Quay Street",
    location: Place { lat: 0.0, lon: 0.0 },
    time_zone: "UTC",
    services: [Service { name: "flu" }, Service { name: "rx" }],
    hours: Hours { weekly: [] },
  }
}

test "the same services in another order are no disagreement" {
  expect gathered([quay(), Pharmacy { ..quay(), services: quay().services.reversed() }]).size == 1
}

test "the directory's order doesn't decide which name or address is shown" {
  other = each(Pharmacy { ..quay(), name: "The Quay" }, Pharmacy { ..quay(), address: "Quay St" })
  expect gathered([quay(), other]) == [quay()] and gathered([other, quay()]) == [quay()]
}
