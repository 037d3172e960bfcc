import ./samples { day, parcel, usual_terms }

test "storage is charged for each whole day after the free ones" {
  fees = [day(-1), day(0), day(4) - 1s, day(4), day(10)].map(end => {
    Terms { ..usual_terms(), free_storage_days: 3 }.storage_until(parcel("a", 1), end).text()
  })

  expect fees.join(" ") == "0.00 0.00 0.00 5.00 35.00"
}

test "two services can't share an id" {
  text = json.encode(usual_terms())
  expect json.decode<Terms>(text) == usual_terms()
  expect json.decode<Terms>(text.replace("special", "air")) fails json.Error {
    path: "services",
    ..,
  }
}

test "the longest wait is optional, and a whole number of days up to a million" {
  text = json.encode(Terms { ..usual_terms(), longest_wait_days: 777 })
  expect json.decode<Terms>(text.replace("777", "null")) == usual_terms()
  for days in [0, 1_000_000] {
    agreed = json.decode<Terms>(text.replace("777", "{days}"))
    expect agreed.end_of_longest_wait(parcel("a", 1)) == day(days)
  }

  expect json.decode<Terms>(text.replace("777", each("-1", "1.5", "1000001"))) fails json.Error {
    path: "longest_wait_days",
    ..,
  }
}
