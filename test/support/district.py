"""The scripts' canals and people, and their usual requests. Each farmer has the gate of their number."""
from .server import MANAGER, call, together

MAX_STRETCHES, MAX_GATES = 500, 2000
farmers = []  # their tokens, by number


def gate(number):
    return f"gate-{number}".ljust(64, "x")


def canal(minimum, stretch_count=MAX_STRETCHES, gate_count=MAX_GATES):
    """One long line of stretches, so that every gate is upstream of the last."""
    names = [f"stretch-{at}".ljust(64, "x") for at in range(stretch_count)]
    stretches = [
        {"name": name, "parent": names[at - 1] if at else None, "loss": 0.0001, "minimum_flow": minimum}
        for at, name in enumerate(names)
    ]
    gates = [
        {"name": gate(at), "stretch": names[at * stretch_count // gate_count], "draw": 10}
        for at in range(gate_count)
    ]
    return {"stretches": stretches, "gates": gates}


def branching_canal():
    """After 50 stretches, it divides into ten branches."""
    network = canal(1)
    stretches = network["stretches"]
    for stretch in stretches[50::45]:
        stretch["parent"] = stretches[49]["name"]
    return network


def allot(number, gate_number, minutes, season="dry"):
    path = f"/seasons/{season}/allotments/farmer-{number}/{gate(gate_number)}"
    call(MANAGER, "PUT", path, {"minutes": minutes})


def add_farmer(number):
    added = call(MANAGER, "POST", "/people", {"name": f"farmer-{number}", "role": "farmer"}, 201)
    allot(number, number, 1_000_000 if number == 0 else 100_000)
    return added["token"]


def set_up(network, dates):
    """Enters the canal, the season "dry" and a farmer for each gate. There's no supply yet."""
    call(MANAGER, "PUT", "/canal", network)
    call(MANAGER, "PUT", "/seasons/dry", dates)
    farmers[:] = together(add_farmer, len(network["gates"]))


def add_keeper():
    return call(MANAGER, "POST", "/people", {"name": "kim", "role": "gatekeeper"}, 201)["token"]


def set_supply(dates, flow):
    return call(MANAGER, "POST", "/supply", {**dates, "flow": flow})


def book(number, begins, minutes, status=201):
    body = {"gate": gate(number), "start": begins.isoformat(), "minutes": minutes}
    return call(farmers[number], "POST", "/turns", body, status)


def order(number, minutes, windows, status=201):
    body = {"gate": gate(number), "minutes": minutes, "windows": windows}
    return call(farmers[number], "POST", "/orders", body, status)


def place(ids=None, season="dry"):
    return call(MANAGER, "POST", f"/seasons/{season}/orders/place", {} if ids is None else {"orders": ids})


def offer(number, gate_number, minutes, to):
    body = {"season": "dry", "gate": gate(gate_number), "minutes": minutes}
    return call(farmers[number], "POST", "/trades", {**body, "to_farmer": f"farmer-{to}", "to_gate": gate(to)}, 201)


def show(turn):
    return call(MANAGER, "GET", f"/turns/{turn['id']}")


def open_now(turn):
    return call(MANAGER, "POST", f"/turns/{turn['id']}/open", {})


def record(turn, opened, closed):
    times = {"opened": opened.isoformat(), "closed": closed.isoformat()}
    return call(MANAGER, "PUT", f"/turns/{turn['id']}/record", times)


def take_back(turn, status=200):
    return call(MANAGER, "DELETE", f"/turns/{turn['id']}/record", status=status)
