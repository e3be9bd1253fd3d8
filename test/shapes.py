#!/usr/bin/env python3
# Runs the same bookings and receipts under the same 444 rebates twice: first spread over 37
# publishers, and then all at one. Each report has to give the same answers, in at most three times
# the processor time.
import calendar, datetime, json, os, random, re, subprocess

BOOKINGS = int(os.environ.get("BOOKINGS", 500_000))
CLIENTS = [f"Client {n}" for n in range(200)]
GROUPS, MONTHS = range(37), range(1, 13)
REPORTS = ["statements", "reconcile", "explain", "balances payments.csv", "statements --payments payments.csv"]


def month_period(year, month):
    last = calendar.monthrange(year, month)[1]
    return {"from": f"{year}-{month:02}-01", "to": f"{year}-{month:02}-{last}"}


def random_day(rng, year, month):
    return f"{year}-{month:02}-{rng.randint(1, calendar.monthrange(year, month)[1]):02}"


def deal(**coverage):
    tiers = [{"from": 0, "cash_percent": 1}, {"from": 1_000_000, "cash_percent": 2.5}]
    return {"overlap": "exclusive", "method": "marginal", "tiers": tiers, **coverage}


# A shape has twelve rebates in each group, and no booking is in two of them.
class DealsByChannel:
    field = "deals"

    def rebate(group, month):
        return deal(period=month_period(2026, month), channels=[f"channel {group}"])

    def channel_and_date(rng, group, month):
        return f"channel {group},{random_day(rng, 2026, month)}"


class DealsByDay:
    field = "deals"

    def day(group, month):
        return str(datetime.date(2026, 1, 1) + datetime.timedelta(12 * group + month))

    def rebate(group, month):
        return deal(period=dict.fromkeys(["from", "to"], DealsByDay.day(group, month)))

    def channel_and_date(rng, group, month):
        return f"{rng.choice(['tv', 'radio', 'print'])},{DealsByDay.day(group, month)}"


class Bonuses:
    field = "growth_bonuses"

    def rebate(group, month):
        return {
            "baseline": month_period(2025, month),
            "period": month_period(2026, month),
            "channels": [f"channel {group}"],
            "tiers": [{"from_growth_percent": 5, "cash_percent": 4}],
        }

    def channel_and_date(rng, group, month):
        return f"channel {group},{random_day(rng, rng.choice([2025, 2026, 2026]), month)}"


# Returns the bookings and the payments as CSV, with a placeholder for each group's publisher.
def make_rows(shape):
    rng = random.Random(1)
    bookings = ["id,client,publisher,channel,date,amount,status\n"]
    for n in range(BOOKINGS):
        client, group, month = map(rng.choice, (CLIENTS, GROUPS, MONTHS))
        place = f"{{{group}}},{shape.channel_and_date(rng, group, month)}"
        bookings.append(f"B{n},{client},{place},{rng.randrange(10**7) / 100:.2f},delivered\n")

    # No rebate is overpaid, since the excess would go to its publisher's other rebates.
    payments = ["id,kind,party,rebate,amount\n"]
    for n in range(BOOKINGS):
        group, month = rng.choice(GROUPS), rng.choice(MONTHS)
        payments.append(f"P{n},received,{{{group}}},Rebate {group}-{month},0.01\n")
    return {"bookings.csv": "".join(bookings), "payments.csv": "".join(payments)}


def write_input(shape, rows, publisher_of):
    rebates = {}
    for group in GROUPS:
        own = [{"name": f"Rebate {group}-{month}", **shape.rebate(group, month)} for month in MONTHS]
        rebates.setdefault(publisher_of(group), []).extend(own)

    with open("terms.json", "w") as file:
        clients = [{"name": name, "contract": {}} for name in CLIENTS]
        publishers = [{"name": name, shape.field: own} for name, own in rebates.items()]
        json.dump({"clients": clients, "publishers": publishers}, file)

    for name, text in rows.items():
        with open(name, "w") as file:
            file.write(text.format(*map(publisher_of, GROUPS)))


# Returns what a report says, apart from its publishers, and the processor time that it took.
def run(report):
    command, *more = report.split()
    with open("out", "w") as out:
        child = subprocess.Popen([os.environ["PROGRAM"], command, "terms.json", "bookings.csv", *more], stdout=out)
        _, status, usage = os.wait4(child.pid, 0)
    assert status == 0, report
    with open("out") as out:
        text = re.sub(r"Publisher \d\d", "P", out.read())
    return re.sub(r"(?m)^P  +[\d,. ]+\n", "", text), usage.ru_utime + usage.ru_stime


# Yields the reports that are too slow.
def compare(shape):
    rows = make_rows(shape)
    write_input(shape, rows, lambda group: f"Publisher {group:02}")
    spread = [run(report) for report in REPORTS]
    write_input(shape, rows, lambda group: "Publisher 00")
    for report, (expected, usual) in zip(REPORTS, spread):
        text, seconds = run(report)
        print(f"{shape.__name__}, {report}: {seconds:.1f} s at one publisher, and {usual:.1f} s at 37")
        assert text == expected, f"{report} gives other answers at one publisher"

        # A busy machine can slow one run, but slow code is slow every time.
        if seconds > 3 * usual and all(run(report)[1] > 3 * usual for _ in range(2)):
            yield f"{shape.__name__}, {report}"


too_slow = [found for shape in (DealsByChannel, DealsByDay, Bonuses) for found in compare(shape)]
assert not too_slow, f"over three times slower at one publisher: {too_slow}"
