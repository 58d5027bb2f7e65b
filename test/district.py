#!/usr/bin/env python3
"""Runs two copies of the built server on one database, with a district's paperwork.

Kitchens write through both at once, until the balances run out. Then the views, late paperwork, the
largest documents, claims, payments, transfers and the limit on a body are checked and timed. `run`
lists the checks, and says which depend on others. WEEKS and SCHOOLS set the size.
"""
import http.client, json, os, subprocess, tempfile, time, urllib.error, urllib.request
from concurrent.futures import ThreadPoolExecutor
from dataclasses import dataclass
from datetime import date, timedelta
from decimal import Decimal

WEEKS = int(os.environ.get("WEEKS", 6))
SCHOOLS = int(os.environ.get("SCHOOLS", 20))
TICKETS = WEEKS * SCHOOLS
PORTS = [int(os.environ["PORT"]) + i for i in range(2)]
TOKEN = "a-token-for-this-script-only"
MAX_BODY = 1 << 20
START = date.today() - timedelta(weeks=WEEKS + 1)

# Each ticket needs 50 lb of each of two ingredients, and there's enough for nine tickets in ten.
# Every pound is worth $2, and no invoice gives a discount.
POUNDS = TICKETS * 45
MISSING = POUNDS * 2 * 2

opener = urllib.request.build_opener(urllib.request.ProxyHandler({}))


# ## Requests


class Refused(Exception):
    """Its arguments are the status, the request and the reply's body."""


def encode(body):
    return json.dumps(body, separators=(",", ":"), default=str).encode()


def call(method, path, body=None, copy=0):
    request = urllib.request.Request(
        f"http://127.0.0.1:{PORTS[copy]}{path}", None if body is None else encode(body),
        {"authorization": f"Bearer {TOKEN}", "content-type": "application/json"}, method=method)
    try:
        with opener.open(request, timeout=300) as reply:
            return json.loads(reply.read() or "null", parse_float=Decimal)
    except urllib.error.HTTPError as e:
        raise Refused(e.code, f"{method} {path}", e.read()) from None


def timed(method, path, body=None):
    began = time.monotonic()
    reply = call(method, path, body)
    print(f"{time.monotonic() - began:6.2f} s  {method} {path}", flush=True)
    return reply


def wait_until_up(copy):
    for _ in range(300):
        try:
            return call("GET", "/processors", copy=copy)
        except OSError:
            time.sleep(0.1)
    raise AssertionError("the server didn't start")


def refusal(method, path, body=None):
    try:
        call(method, path, body)
    except Refused as e:
        return e.args[0], json.loads(e.args[2])["code"]


def add(path, **body):
    return call("POST", path, body)["id"]


def content(ingredient, pounds, price):
    return {"ingredient_id": ingredient, "pounds_per_case": pounds, "price_per_pound": price}


def donation(number, processor, ingredient, pounds):
    return dict(processor_id=processor, ingredient_id=ingredient, number=number, donated_on=START,
                pounds=pounds)


def transfer(number, source, target, ingredient, pounds):
    return dict(from_processor_id=source, to_processor_id=target, ingredient_id=ingredient,
                number=number, moved_on=START, pounds=pounds)


def filled(body, line):
    """Adds lines until the body is as large as the server allows."""
    room = MAX_BODY - len(encode(body))
    while (room := room - len(encode(new := line(len(body["lines"])))) - 1) >= 0:
        body["lines"].append(new)
    return body


def statuses_at_once(path, bodies):
    """Sends each body at the same time, through both copies."""
    def send(n):
        try:
            call("POST", path, bodies[n], n % 2)
            return 201
        except Refused as e:
            return e.args[0]

    with ThreadPoolExecutor(len(bodies)) as pool:
        return sorted(pool.map(send, range(len(bodies))))


def follow_claim(distributor, amount):
    """Claims all that a distributor owes, pays all but a cent, and undoes both."""
    def amounts(shown):
        return shown["amount"], shown["paid"], shown["open"]

    cent = Decimal("0.01")
    new = dict(distributor_id=distributor, number="ALL", claimed_on=START)
    claim = f"/claims/{timed('POST', '/claims', new)['id']}"
    assert amounts(timed("GET", claim)) == (amount, 0, amount)
    assert timed("GET", f"/missing-discounts?distributor_id={distributor}")["claimed"] == amount
    payment = timed("POST", f"{claim}/payments",
                    dict(number="PAID", paid_on=START, amount=float(amount - cent)))["id"]
    listed = timed("GET", f"/claims?distributor_id={distributor}&status=open")["items"]
    assert [amounts(each) for each in listed] == [(amount, amount - cent, cent)]
    ages = {each["distributor_id"]: each for each in timed("GET", f"/claim-ages?on={START}")["items"]}
    assert ages[distributor]["up_to_30"] == cent
    lines = timed("GET", f"/invoices/{payment}")["lines"]
    assert sum(line["discount"] for line in lines) == amount - cent
    timed("DELETE", f"/invoices/{payment}")
    timed("DELETE", claim)


def total_missing(send=call):
    return send("GET", "/missing-discounts")["total"]


# ## The district


@dataclass
class District:
    """The ids of what `load_district` adds, and the path of Acme's report."""
    acme: int
    metro: int
    cheese: int
    products: list
    report: str


def load_district():
    """Each school gets a ticket of ten products a week, and Acme reports none of them."""
    acme = add("/processors", name="Acme")
    metro = add("/distributors", name="Metro")
    cheese, chicken = (add("/ingredients", name=name) for name in ["Cheese", "Chicken"])
    products = [add("/products", processor_id=acme, code=f"P{i}", name=f"P{i}") for i in range(10)]
    for i, product in enumerate(products):
        contents = [content([cheese, chicken][i % 2], 5, 2)]
        call("PUT", f"/products/{product}/agreements/{START}", {"contents": contents})
    for ingredient in [cheese, chicken]:
        call("POST", "/donations", donation("D1", acme, ingredient, POUNDS))

    def deliver(n):
        day, name = START + timedelta(weeks=n // SCHOOLS), f"N{n}"
        order = call("POST", "/orders", dict(
            distributor_id=metro, number=name, due_on=day,
            lines=[dict(product_id=p, cases=3) for p in products]), n % 2)["id"]
        call("POST", "/receipts", dict(
            distributor_id=metro, ticket=name, received_on=day,
            lines=[dict(order_id=order, product_id=p, cases=2) for p in products]), n % 2)
        call("POST", "/invoices", dict(
            distributor_id=metro, number=name, invoiced_on=day,
            lines=[dict(ticket=name, product_id=p, cases=2, discount=0) for p in products]), n % 2)

    began = time.monotonic()
    with ThreadPoolExecutor(8) as pool:
        list(pool.map(deliver, range(TICKETS)))
    print(f"{time.monotonic() - began:6.2f} s  {TICKETS} orders, receipts and invoices")

    report = f"/reports/{acme}/{START:%Y-%m}"
    timed("PUT", report, {"lines": []})
    return District(acme, metro, cheese, products, report)


@dataclass
class BigOrder:
    """An order from Metro for the most cases of 1,600 products, which have no agreements."""
    id: int
    products: list


def place_big_order(district):
    products = [add("/products", processor_id=district.acme, code=f"Q{i}", name="Q")
                for i in range(1600)]
    placed = timed("POST", "/orders", dict(
        distributor_id=district.metro, number="BIG", due_on=START,
        lines=[dict(product_id=p, cases=100_000) for p in products]))
    return BigOrder(placed["id"], products)


# ## Checks of the district as it was loaded


def check_views(district):
    """Both balances are used up, all of their value is missing, and every order is still open."""
    balances = timed("GET", "/balances")["items"]
    assert [(b["credited_pounds"], b["remaining_pounds"]) for b in balances] == [(POUNDS, 0)] * 2
    assert total_missing(timed) == MISSING
    cheese = f"/balances/{district.acme}/{district.cheese}"
    assert len(timed("GET", cheese)["open_orders"]) == TICKETS
    assert len(timed("GET", "/matches?ticket=N1")["items"]) == 10
    assert timed("GET", "/matches?finding=excess")["items"] == []
    timed("GET", f"{cheese}/entries")
    assert timed("GET", district.report)["agrees"] is False


def check_late_donation(district):
    """A pound that's donated on the first day changes every entry after it."""
    late = timed("POST", "/donations", donation("D2", district.acme, district.cheese, 1))["id"]
    assert total_missing() == MISSING + 2
    timed("DELETE", f"/donations/{late}")


def check_late_transfer(district):
    """So does a pound that's moved away on the first day."""
    birch = add("/processors", name="Birch")
    moved = transfer("X1", district.acme, birch, district.cheese, 1)
    late = timed("POST", "/transfers", moved)["id"]
    assert total_missing() == MISSING - 2
    timed("DELETE", f"/transfers/{late}")


def check_largest_receipt_and_invoice(district, order):
    """They have the most cases on every line, and take the weight from all later deliveries."""
    receipt = timed("POST", "/receipts", filled(
        dict(distributor_id=district.metro, ticket="BIG", received_on=START, lines=[]),
        lambda i: dict(order_id=order.id, product_id=district.products[i % 10],
                       substitute_for=order.products[i // 10], cases=100_000)))["id"]
    invoice = timed("POST", "/invoices", filled(
        dict(distributor_id=district.metro, number="BIG", invoiced_on=START, lines=[]),
        lambda i: dict(ticket="BIG", product_id=district.products[i % 10], cases=10**9,
                       discount=0)))["id"]
    assert total_missing(timed) == MISSING
    for path in [f"/invoices/{invoice}", f"/receipts/{receipt}"]:
        assert len(timed("GET", path)["lines"]) > 10_000
        timed("DELETE", path)
    assert total_missing() == MISSING


def check_largest_replacements(district, order):
    """The largest receipt has one case on each line that isn't a replacement, and one goes back."""
    body = filled(
        dict(distributor_id=district.metro, ticket="AGAIN", received_on=START, lines=[]),
        lambda i: dict(order_id=order.id, product_id=order.products[i % 10],
                       substitute_for=order.products[i // 10], cases=100_000,
                       replacement_cases=99_999))
    receipt = f"/receipts/{timed('POST', '/receipts', body)['id']}"
    ordered = timed("GET", f"/orders/{order.id}")["lines"]
    assert sum(line["delivered_cases"] for line in ordered) == len(body["lines"])
    line = timed("GET", receipt)["lines"][-1]
    returned = add("/returns", line_id=line["id"], number="R", returned_on=START, cases=1)
    assert refusal("DELETE", receipt) == (409, "has_returns")
    for path in [f"/returns/{returned}", receipt]:
        timed("DELETE", path)


def check_many_substitutes(district, order, count):
    """The largest ticket has this many different substitutes.

    Every view has to answer, before the ticket is billed and after it's billed as it was ordered.
    """
    ticket = f"S{count}"
    body = filled(
        dict(distributor_id=district.metro, ticket=ticket, received_on=START, lines=[]),
        lambda i: dict(order_id=order.id, product_id=order.products[i % count],
                       substitute_for=order.products[-1 - i // count], cases=1))
    receipt = call("POST", "/receipts", body)["id"]

    def unbilled_products():
        assert total_missing(timed) == MISSING
        assert timed("GET", district.report)["agrees"] is False
        return len(timed("GET", f"/matches?ticket={ticket}&finding=unbilled&limit=500")["items"])

    assert unbilled_products() == min(count, 500)
    as_ordered = [dict(ticket=ticket, product_id=line["substitute_for"], cases=1, discount=0)
                  for line in body["lines"]]
    invoice = add("/invoices", distributor_id=district.metro, number=ticket, invoiced_on=START,
                  lines=as_ordered)
    assert unbilled_products() == 0
    for path in [f"/invoices/{invoice}", f"/receipts/{receipt}"]:
        call("DELETE", path)


def check_claim_for_everything(district):
    """One claim has a line for every match in the history that's short."""
    follow_claim(district.metro, MISSING)


# ## Checks that add paperwork of their own


def check_lump_sum(processor, ingredient):
    """A distributor is 17 cents short on each of 1,200 tickets, and pays $100."""
    valley = add("/distributors", name="Valley")
    product = add("/products", processor_id=processor, code="PZ", name="Pizza")
    day, tickets = date.today() - timedelta(days=1), [f"V{n:04}" for n in range(1200)]
    call("PUT", f"/products/{product}/agreements/{day}", {"contents": [content(ingredient, 5, 2)]})
    add("/donations", processor_id=processor, ingredient_id=ingredient, number="D3",
        donated_on=day, pounds=6000)
    order = add("/orders", distributor_id=valley, number="V", due_on=day,
                lines=[dict(product_id=product, cases=1200)])
    for ticket in tickets:
        add("/receipts", distributor_id=valley, ticket=ticket, received_on=day,
            lines=[dict(order_id=order, product_id=product, cases=1)])
    add("/invoices", distributor_id=valley, number="V", invoiced_on=day, lines=[
        dict(ticket=ticket, product_id=product, cases=1, discount=9.83) for ticket in tickets])

    claims = [dict(distributor_id=valley, number=f"C{n}", claimed_on=day) for n in range(4)]
    assert statuses_at_once("/claims", claims) == [201, 422, 422, 422]
    [made] = call("GET", f"/claims?distributor_id={valley}")["items"]
    claim = f"/claims/{made['id']}"
    timed("POST", f"{claim}/payments", dict(number="P", paid_on=day, amount=100))
    shown = timed("GET", claim)
    assert (shown["amount"], shown["open"]) == (204, 104)
    assert [line["ticket"] for line in shown["lines"]] == tickets
    assert [line["paid"] * 100 for line in shown["lines"]] == [17] * 588 + [4] + [0] * 611

    payments = [dict(number=f"P{n}", paid_on=day, amount=50) for n in range(4)]
    assert statuses_at_once(f"{claim}/payments", payments) == [201, 201, 422, 422]
    assert call("GET", claim)["open"] == 4


def check_largest_claims(products):
    """The largest invoice takes back a dollar on each line: on many tickets, and then on a few."""
    for per_ticket in [1, len(products)]:
        distributor = add("/distributors", name=f"{per_ticket} on a ticket")
        invoice = filled(
            dict(distributor_id=distributor, number="M", invoiced_on=START, lines=[]),
            lambda i: dict(ticket=f"M{i // per_ticket}", product_id=products[i % per_ticket],
                           cases=0, discount=-1))
        call("POST", "/invoices", invoice)
        follow_claim(distributor, len(invoice["lines"]))


def check_largest_hold_back(claimed, other):
    """Each of the largest invoice's tickets is claimed and overpaid, and then short on another product."""
    distributor = add("/distributors", name="Held back")

    def invoice(number, product, discount):
        return filled(
            dict(distributor_id=distributor, number=number, invoiced_on=START, lines=[]),
            lambda i: dict(ticket=f"H{i}", product_id=product, cases=0, discount=discount))

    def claim(number):
        return timed("POST", "/claims",
                     dict(distributor_id=distributor, number=number, claimed_on=START))

    first = invoice("M1", claimed, -1)
    call("POST", "/invoices", first)
    assert claim("C1")["held_back"] == []
    call("POST", "/invoices", invoice("M2", claimed, 10))

    # This is refused for its very last line, until that's put on a ticket of its own.
    last = invoice("M3", other, -1)
    last["lines"][-1]["ticket"] = "\u200b"
    assert refusal("POST", "/invoices", last) == (422, "invisible_character")
    last["lines"][-1]["ticket"] = "NEW"
    timed("POST", "/invoices", last)
    assert len(claim("C2")["held_back"]) == len(first["lines"]) - 1


def check_ring_of_transfers(ingredient):
    """The largest transfers go round ten processors, and then a donation changes what each moves."""
    ring = [add("/processors", name=f"R{n}") for n in range(10)]
    most, count = 100_000_000, WEEKS // 2 * 10 + 1

    def weights():
        return [(each["transferred_pounds"], each["remaining_pounds"])
                for each in timed("GET", "/balances")["items"] if each["processor_id"] in ring]

    for n in range(count):
        call("POST", "/transfers",
             transfer(f"X{n}", ring[n % 10], ring[(n + 1) % 10], ingredient, most), n % 2)
    assert weights() == [(0, 0)] * 10
    timed("POST", "/donations", donation("D", ring[0], ingredient, most))
    assert weights() == [(-most, 0), (most, most)] + [(0, 0)] * 8
    pages = [timed("GET", "/transfers?limit=500")]
    while after := pages[-1].get("next"):
        pages.append(call("GET", f"/transfers?limit=500&after={after}"))
    assert [each["moved_pounds"] for page in pages for each in page["items"]] == [most] * count

    # Four numbers are each sent twice at once, and together ask for more than there is.
    bodies = [transfer(f"Y{n // 2}", ring[1], ring[2], ingredient, most // 3) for n in range(8)]
    assert statuses_at_once("/transfers", bodies) == [201] * 4 + [409] * 4
    assert weights() == [(-most, 0), (0, 0), (most, most)] + [(0, 0)] * 7


def status_of_padded(size, is_chunked):
    """Adds an ingredient by a body of this many bytes. If it's chunked, no header gives its size."""
    body = encode({"name": f"{size} {is_chunked}"}).ljust(size)
    connection = http.client.HTTPConnection("127.0.0.1", PORTS[0], timeout=60)
    try:
        connection.request("POST", "/ingredients", iter([body]) if is_chunked else body,
                           {"authorization": f"Bearer {TOKEN}", "content-type": "application/json"})
    except (BrokenPipeError, ConnectionResetError):
        pass  # The server may answer before it has read everything.
    with connection.getresponse() as reply:
        return reply.status


def check_body_limit():
    """A body may be MAX_BODY bytes and no more, whether or not a header gives its size."""
    before = len(call("GET", "/ingredients")["items"])
    for is_chunked in [False, True]:
        statuses = [status_of_padded(size, is_chunked) for size in [MAX_BODY, MAX_BODY + 1]]
        assert statuses == [201, 413], (is_chunked, statuses)
    assert len(call("GET", "/ingredients")["items"]) == before + 2


def run():
    district = load_district()
    order = place_big_order(district)

    # These need Acme's balances and the missing total to be as they were loaded, and the big order
    # to have had no deliveries. Each deletes the paperwork that it adds.
    check_views(district)
    check_late_donation(district)
    check_late_transfer(district)
    check_largest_receipt_and_invoice(district, order)
    check_largest_replacements(district, order)
    for count in [12, 120, 1500]:
        check_many_substitutes(district, order, count)
    check_claim_for_everything(district)

    # These leave their paperwork, so they have to follow those above. Each looks only at what it
    # adds, so none depends on another.
    check_lump_sum(district.acme, district.cheese)
    check_largest_claims(order.products)
    check_largest_hold_back(*order.products[:2])
    check_ring_of_transfers(district.cheese)
    check_body_limit()


log = tempfile.TemporaryFile("a+")
servers = [
    subprocess.Popen([os.environ["PROGRAM"]], stdout=log, stderr=log,
                     env={**os.environ, "PORT": str(port), "ADMIN_TOKEN": TOKEN})
    for port in PORTS
]
try:
    for copy in range(2):
        wait_until_up(copy)
    run()
finally:
    for server in servers:
        server.terminate()
        server.wait()
    log.seek(0)
    print(*(line for line in log if " audit: " not in line), sep="")
