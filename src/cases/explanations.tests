// Worked cases of what `explain` says of a booking, run through the command.
import server/scenarios
import ../deals { Deal }
import ../ledger { Publisher }
import ../main { printed, run_on }
import ../samples { between, client, deal, terms }

with scenarios

test "a booking that earns nothing is given its own reason" {
  tv = deal(1000, 5, name: "TV volume", channels: ["tv"])
  radio = Deal { ..deal(500, 5, name: "Radio stretch", channels: ["radio"]), method: :marginal }
  agreed = terms([client("Alder Foods")], [tv, radio])
  booked = """
    B1,Alder Foods,Northcast,tv,2026-03-02,999.99,delivered
    B2,Alder Foods,Northcast,tv,2026-03-02,0.01,canceled
    B3,Alder Foods,Northcast,radio,2026-12-31,500.00,delivered
    B4,Alder Foods,Northcast,radio,2027-01-01,70.00,delivered
    B5,Alder Foods,Harbor Press,tv,2026-03-02,450.000,delivered
    """
  report = """
    booking,client,publisher,amount,rebate,treatment
    B1,Alder Foods,Northcast,999.99,TV volume,counts only: the deal's threshold wasn't passed
    B2,Alder Foods,Northcast,0.01,,canceled
    B3,Alder Foods,Northcast,500.00,Radio stretch,counts only: the deal reached a tier but pays nothing
    B4,Alder Foods,Northcast,70.00,,outside every deal and bonus
    B5,Alder Foods,Harbor Press,450.00,,outside every deal and bonus
    """
  expect run_on("explain terms bookings", agreed, booked) == printed(report)
}

// Seventeen deals are enough for an Explainer to remember each slot.
test "two publishers with the same many deals each have their own explanation of a slot" {
  daily = List.filled_by(17, at => {
    date = "2026-03-{(at + 1).zero_pad(2)}"
    one_day = deal(100, 2, name: "March {at + 1}", period: between(date, date))
    Deal { ..one_day, count_only_channels: ["barter"] }
  })

  var agreed = terms([client("Alder Foods"), client("Birch Bank")], daily)
  agreed.publishers.push(Publisher { name: "Quay Media", deals: daily })
  booked = """
    B1,Alder Foods,Northcast,tv,2026-03-17,60.00,delivered
    B2,Alder Foods,Quay Media,tv,2026-03-17,60.00,delivered
    B3,Birch Bank,Northcast,tv,2026-03-17,30.00,delivered
    B4,Birch Bank,Quay Media,tv,2026-03-17,40.00,canceled
    B5,Birch Bank,Northcast,barter,2026-03-17,10.00,delivered
    B6,Birch Bank,Northcast,tv,2026-03-01,99.99,delivered
    B7,Birch Bank,Northcast,tv,2026-03-18,500.00,delivered
    """
  report = """
    booking,client,publisher,amount,rebate,treatment
    B1,Alder Foods,Northcast,60.00,March 17,counts and earns
    B2,Alder Foods,Quay Media,60.00,March 17,counts only: the deal's threshold wasn't passed
    B3,Birch Bank,Northcast,30.00,March 17,counts and earns
    B4,Birch Bank,Quay Media,40.00,,canceled
    B5,Birch Bank,Northcast,10.00,March 17,counts only: its channel doesn't earn
    B6,Birch Bank,Northcast,99.99,March 1,counts only: the deal's threshold wasn't passed
    B7,Birch Bank,Northcast,500.00,,outside every deal and bonus
    """
  expect run_on("explain terms bookings", agreed, booked) == printed(report)
}
