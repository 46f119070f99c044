#!/usr/bin/env python3
"""Plans 300 parcels among 450 pilgrims on the built server, which has to take under two seconds.
Then splits the largest parcel that there can be."""
import datetime, http.client, json, os, queue, random, re, subprocess, threading, time, uuid

PILGRIMS, PARCELS = 450, 300
AIRPORTS = ["kul", "cgk", "sub", "upg", "amq", "djj"]
PASSWORD = "a long enough password"
PORT = int(os.environ["PORT"])


class Client:
    cookie = ""

    def call(self, export, **arguments):
        link = http.client.HTTPConnection("127.0.0.1", PORT, timeout=60)
        headers = {
            "Content-Type": "application/json",
            "Cookie": self.cookie,
            "Idempotency-Key": str(uuid.uuid4()),
        }
        link.request("POST", f"/_calls/{export}", json.dumps(arguments), headers)
        reply = link.getresponse()
        body = reply.read()
        link.close()
        assert reply.status == 200, (export, reply.status, body)
        self.cookie = reply.getheader("Set-Cookie", self.cookie).split(";")[0]
        return json.loads(body)


def start_server():
    """Returns the server, and a queue of the codes in the invitations that it prints."""
    settings = {"ADMIN_EMAIL": "admin@example.com", "ADMIN_PASSWORD": PASSWORD, "SMTP": "log"}
    server = subprocess.Popen(
        [os.environ["PROGRAM"]], env=os.environ | settings, text=True,
        stdout=subprocess.PIPE, stderr=subprocess.STDOUT,
    )
    codes = queue.Queue()

    def read_mail():
        for line in server.stdout:
            for code in re.findall(r"/reset#([\w.-]+)", line):
                codes.put(code)

    threading.Thread(target=read_mail, daemon=True).start()
    return server, codes


def sign_in_admin():
    admin = Client()
    for _ in range(300):
        try:
            admin.call("account/sign_in", email="admin@example.com", password=PASSWORD)
            return admin
        except ConnectionRefusedError:
            time.sleep(0.1)
    raise TimeoutError("the server didn't start")


def add_pilgrim(admin, codes, number, bag_weight):
    """Everyone takes the same six flights, so that every bag is weighed for every parcel."""
    pilgrim, email = Client(), f"pilgrim{number}@example.com"
    admin.call("people/invite", name=f"Pilgrim {number}", email=email, role="pilgrim")
    pilgrim.call("reset/set_password", code=codes.get(timeout=30), password=PASSWORD)
    pilgrim.call("account/sign_in", email=email, password=PASSWORD)
    day = str(datetime.date.today() + datetime.timedelta(days=30))
    flights = [
        {"id": leg, "number": f"GA {leg}", "to": to, "lands_on": day, "limit": 30, "collects_bag": True}
        for leg, to in enumerate(AIRPORTS)
    ]
    trip = {"bag_weight": bag_weight, "leaves_on": day, "leaves_at": "14:00:00", "flights": flights}
    pilgrim.call("trips/save", change={"was": None, "now": trip})
    return pilgrim


def post(sender, weight, destination):
    contents = [{"id": i, "quantity": 1, "name": f"Gift {i}"} for i in range(40)]
    goods = {"weight": weight, "destination": destination, "contents": contents}
    return sender.call("parcels/post", entered={"title": "Gifts", "goods": goods, "pickup": {}})


def split_largest(sender):
    """It has 50 kg and 40 items, with the longest names, and is split into as many as are allowed."""
    contents = [{"id": i, "quantity": 999, "name": "🎁" * 80} for i in range(40)]
    goods = {"weight": 50, "destination": "cgk", "contents": contents}
    first = sender.call("parcels/post", entered={"title": "Gifts", "goods": goods, "pickup": {}})
    entered = {"title": "🎁" * 60, "portion": {"weight": 2.5, "counts": [50] * 40}}
    slowest = 0
    for _ in range(19):
        seen = sender.call("parcels/details", id=first)["goods"]
        began = time.monotonic()
        sender.call("splitting/split", id=first, seen=seen, entered=entered)
        slowest = max(slowest, time.monotonic() - began)
    print(f"The slowest split took {slowest:.3f} s.")

    parts = [posting["goods"] for posting in sender.call("parcels/mine")]
    assert [float(part["weight"]) for part in parts] == [2.5] * 20
    assert all(sum(part["contents"][i]["quantity"] for part in parts) == 999 for i in range(40))


def main():
    server, codes = start_server()
    try:
        admin, rng = sign_in_admin(), random.Random(1)
        group = [add_pilgrim(admin, codes, i, rng.randint(150, 250) / 10) for i in range(PILGRIMS)]
        for sender in group[:PARCELS]:
            post(sender, rng.randint(1, 50) / 10, rng.choice(AIRPORTS))

        began = time.monotonic()
        admin.call("planning/fill")
        seconds = time.monotonic() - began
        print(f"Planning took {seconds:.2f} s.")
        assert seconds < 2

        # Every bag has room for any one parcel, so each has a planned carrier.
        unplaced = admin.call("overview/placement")["unplaced"]
        assert sum(1 for row in unplaced if row.get("planned")) == PARCELS

        split_largest(group[-1])
    finally:
        server.terminate()
        server.wait()


if __name__ == "__main__":
    main()
