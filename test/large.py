#!/usr/bin/env python3
# Runs a large agency's two years through the built program, and checks that the reports agree with
# each other, and with the bookings and payments.
import csv, json, os, random, re, subprocess, time
from collections import Counter

BOOKINGS = int(os.environ.get("BOOKINGS", 200_000))
CLIENTS = [f"Client {n}" for n in range(500)]
PUBLISHERS = [f"Publisher {n}" for n in range(50)]
CHANNELS = ["tv", "radio", "print", "online", "barter"]
BARTER_ONLY = set(CLIENTS[:25])  # They earn under no deal, so they have room for spare space.
rng = random.Random(1)


def year(number):
    return {"from": f"{number}-01-01", "to": f"{number}-12-31"}


def make_client(name):
    contract = {
        "agency_percent": rng.choice([0, 7.5, 33.3333]),
        "space_may_replace_percent": rng.choice([0, 0, 50]),
    }
    space = {publisher: rng.randrange(2000) for publisher in rng.sample(PUBLISHERS, 25)}
    return {"name": name, "contract": contract, "usable_space": space}


def make_deal(number):
    step = rng.randrange(1, 100 * BOOKINGS)
    return {
        "name": f"Deal {number}",
        "period": year(2026),
        "channels": rng.sample(CHANNELS[:4], 2),
        "count_only_channels": ["barter"],
        "overlap": rng.choice(["exclusive", "on_top"]),
        "method": rng.choice(["retroactive", "marginal"]),
        "tiers": [{"from": n * step, "cash_percent": 2 * n, "space_percent": n} for n in (1, 2, 3)],
    }


def make_publisher(name):
    tiers = [{"from_growth_percent": 5, "cash_percent": 3.125, "space_percent": 1}]
    bonus = {"name": "Growth", "baseline": year(2025), "period": year(2026), "tiers": tiers}
    return {
        "name": name,
        "deals": [make_deal(n) for n in range(8)],
        "growth_bonuses": [bonus],
        "pass_on_spare_space": name in PUBLISHERS[::2],
    }


def write_input():
    with open("terms.json", "w") as file:
        clients, publishers = map(make_client, CLIENTS), map(make_publisher, PUBLISHERS)
        json.dump({"channels": CHANNELS, "clients": list(clients), "publishers": list(publishers)}, file)

    with open("bookings.csv", "w") as file:
        file.write("id,client,publisher,channel,date,amount,status\n")
        for n in range(BOOKINGS):
            client, publisher, channel = map(rng.choice, (CLIENTS, PUBLISHERS, CHANNELS))
            names = f"{client},{publisher},{'barter' if client in BARTER_ONLY else channel}"
            date = f"{2025 if rng.random() < 0.47 else 2026}-{rng.randint(1, 12):02}-15"
            status = "canceled" if n % 20 == 0 else "delivered"
            file.write(f"B{n},{names},{date},{rng.randrange(10**7) / 100:.2f},{status}\n")


# There are as many payments as bookings, and some publishers overpay. Returns each party's net cents.
def write_payments():
    net, rebate_names = Counter(), ["", "Growth"] + [f"Deal {n}" for n in range(8)]
    most = {party: rng.choice([10**6, 10**7]) for party in PUBLISHERS + CLIENTS}
    with open("payments.csv", "w") as file:
        file.write("id,kind,party,rebate,amount\n")
        for n in range(BOOKINGS // 2):
            party, rebate, kinds = rng.choice(CLIENTS), "", ("paid", "recovered")
            if n % 2:
                party, rebate = rng.choice(PUBLISHERS), rng.choice(rebate_names)
                kinds = ("received", "refunded")
            back, sent = sorted(rng.randrange(most[party]) for _ in kinds)
            net[party] += sent - back
            for kind, amount in zip(kinds, (sent, back)):
                file.write(f"{kind} {n},{kind},{party},{rebate},{amount / 100:.2f}\n")
    return net


def run(command, *more):
    start = time.monotonic()
    arguments = [os.environ["PROGRAM"], command, "terms.json", "bookings.csv", *more]
    output = subprocess.run(arguments, check=True, stdout=subprocess.PIPE, text=True).stdout
    print(f"{' '.join([command, *more])}: {time.monotonic() - start:.1f} s")
    return output


def cents(text):
    return int(text.replace(",", "").replace(".", ""))


def amounts(label, report):
    return [cents(found) for found in re.findall(rf"^  {label} +([\d,.]+)$", report, re.M)]


write_input()
reconciliation, statements, explanation = run("reconcile"), run("statements"), run("explain")

# Each rebate is all accounted for.
rebates = [block for block in reconciliation.split("\n\n") if "Cash rebate" in block]
assert len(rebates) == 9 * len(PUBLISHERS)
for block in rebates:
    destinations = amounts("(?:Paid to clients|Kept by the agency.*?)", block)
    assert [sum(destinations)] == amounts("Cash rebate", block), block

# The statements' totals add up to the cash that the publishers owe.
totals = "\n".join(block for block in statements.split("\n\n") if block.startswith("In all"))
assert len(amounts("Payment to you", totals)) == len(CLIENTS)
cash = sum(amounts("Cash rebate", reconciliation))
assert sum(amounts("(?:Payment to you|Kept by the agency)", totals)) == cash > 0

# The space that's passed on reaches the statements, and no space goes missing.
passed_on = sum(amounts("Of that, passed on to other clients", reconciliation))
assert sum(amounts(r"Publisher \d+: (?:Deal \d|Growth)", statements)) == passed_on > 0
given = sum(amounts("Free space given to clients", reconciliation))
assert sum(amounts("Free space for you", totals)) == given + passed_on
for block in rebates:
    if "Of that" in block:
        spare = amounts("Free space that its earners couldn't use", block)
        assert [sum(amounts("Of that, .*?", block))] == spare, block

# The bookings that are said to earn are the ones that each deal paid on.
earning = Counter()
for row in csv.DictReader(explanation.splitlines()):
    assert (row["treatment"] == "canceled") == (int(row["booking"][1:]) % 20 == 0), row
    if row["treatment"] == "counts and earns":
        earning[f"{row['publisher']}: {row['rebate']}"] += cents(row["amount"])

for block in rebates:
    assert sum(amounts("Combined spending that earned", block)) == earning[block.split(",")[0]], block

# Every cent received is accounted for, and each party's row has its own payments.
net = write_payments()
balances = run("balances", "payments.csv")
received = sum(net[publisher] for publisher in PUBLISHERS)
destinations = amounts("(?:Due to clients so far|Kept by the agency|To refund to publishers)", balances)
assert [sum(destinations)] == amounts("Received in all", balances) == [received]
assert min(destinations) > 0

lines = (re.split("  +", line) for line in balances.splitlines())
figures = {cells[0]: cells[1:] for cells in lines}
assert all(cents(figures[publisher][1]) == net[publisher] for publisher in PUBLISHERS)
earned, due, paid = ([cents(figures[client][column]) for client in CLIENTS] for column in range(3))
assert earned == amounts("Payment to you", totals) and paid == [net[client] for client in CLIENTS]

# Each statement is as before, and then has its own client's balance.
with_balances = run("statements", "--payments", "payments.csv")
assert re.sub(r"\nYour balance\n(  .*\n)+", "", with_balances) == statements
assert amounts("Due from what publishers have paid so far", with_balances) == due
assert amounts("Already paid to you", with_balances) == paid
