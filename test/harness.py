"""What the scripts in this folder share. It has no #! line, so stet doesn't run it as one of them."""
import calendar
import contextlib
import datetime
import json
import os
import pathlib
import re
import subprocess
import time
import urllib.error
import urllib.request

ADMIN = "the-admin-token-for-the-scripts"
PORTS = [int(os.environ["PORT"]), int(os.environ["PORT"]) + 1]
HTTP = urllib.request.build_opener(urllib.request.ProxyHandler({}))

TODAY = datetime.datetime.now(datetime.timezone.utc).date()
NEXT_SPRING = f"{TODAY.year + 1}-04-01"


def readme_blocks(heading, language):
    """The fenced blocks in that language, under one of README.md's headings."""
    readme = (pathlib.Path(__file__).parent.parent / "README.md").read_text()
    section = readme.split(f"\n## {heading}\n")[1].split("\n## ")[0]
    return re.findall(f"```{language}\n(.*?)```", section, re.DOTALL)


def years_after(date, years):
    year = date.year + years
    return date.replace(year=year, day=min(date.day, calendar.monthrange(year, date.month)[1]))


def call(token, method, path, body=None, copy=0, key=None):
    request = urllib.request.Request(
        f"http://127.0.0.1:{PORTS[copy]}{path}",
        method=method,
        data=None if body is None else json.dumps(body).encode(),
        headers={"authorization": f"Bearer {token}", "content-type": "application/json"},
    )
    if key:
        request.add_header("idempotency-key", key)
    try:
        reply = HTTP.open(request, timeout=60)
    except urllib.error.HTTPError as refusal:
        reply = refusal
    with reply:
        return reply.status, json.loads(reply.read() or "null")


def ok(*arguments):
    status, body = call(*arguments)
    assert 200 <= status < 300, (arguments, status, body)
    return body


def _start(copy):
    settings = {**os.environ, "PORT": str(PORTS[copy]), "ADMIN_TOKEN": ADMIN}
    with open(f"server{copy}.log", "a") as log:
        return subprocess.Popen([os.environ["PROGRAM"]], env=settings, stdout=log, stderr=log)


def _wait_for(copy):
    deadline = time.monotonic() + 60
    while time.monotonic() < deadline:
        try:
            if call(ADMIN, "GET", "/accounts", None, copy)[0] == 200:
                return
        except OSError:
            pass
        time.sleep(0.1)
    raise SystemExit("the server didn't start:\n" + open(f"server{copy}.log").read())


@contextlib.contextmanager
def servers(copies=1):
    """Runs one or two copies of the built server on the script's database, until the block ends."""
    processes = [_start(copy) for copy in range(copies)]
    try:
        for copy in range(copies):
            _wait_for(copy)
        yield
    finally:
        for process in processes:
            process.terminate()
            process.wait()


class Project:
    """A new project, with one person in each role."""

    def __init__(self, name, warranty_months=12):
        self.ids, self.tokens = {}, {}
        for role in ["designer", "contractor", "owner"]:
            self.ids[role] = ok(ADMIN, "POST", "/accounts", {"name": name, "role": role})["id"]
            self.new_token(role)
        body = {"name": name, "warranty_months": warranty_months}
        self.path = "/projects/" + ok(self.tokens["designer"], "POST", "/projects", body)["id"]
        for role in ["contractor", "owner"]:
            self.send("designer", "PUT", f"/members/{self.ids[role]}")

    def new_token(self, role):
        self.tokens[role] = ok(ADMIN, "POST", f"/accounts/{self.ids[role]}/token")["token"]
        return self.tokens[role]

    def send(self, role, method, path, body=None):
        return ok(self.tokens[role], method, self.path + path, body)

    def add(self, path, **body):
        role = "contractor" if path in ["/requests", "/packages"] else "designer"
        return self.send(role, "POST", path, body)["id"]

    def add_species(self, name, spread_cm=40):
        return self.add(
            "/species", name=name, season_start="01-01", season_end="12-31", spread_cm=spread_cm
        )

    def covered(self):
        page = self.send("owner", "GET", "/warranties")
        items = page["items"]
        while page.get("next"):
            page = self.send("owner", "GET", f"/warranties?after={page['next']}")
            items += page["items"]
        return items


class Garden(Project):
    """A project with one bed, which Aster and Sedge suit all year. Its dates are all NEXT_SPRING."""

    def __init__(self, name, warranty_months=12):
        super().__init__(name, warranty_months)
        self.bed = self.add("/beds", name="Border", spacing_cm=60)
        self.aster, self.sedge = self.add_species("Aster"), self.add_species("Sedge")

    def planting_body(self, quantity):
        return {"bed_id": self.bed, "species_id": self.aster, "quantity": quantity, "planted_on": NEXT_SPRING}

    def plant_asters(self, quantity):
        return self.add("/plantings", **self.planting_body(quantity))

    def require_asters(self, minimum):
        self.send("designer", "PUT", f"/quotas/{self.aster}", {"minimum": minimum})

    def swap_body(self, planting, quantity, species=None):
        """A swap for sedge, unless another species is given."""
        species = species or self.sedge
        return {"planting_id": planting, "species_id": species, "quantity": quantity, "planted_on": NEXT_SPRING}

    def ask(self, planting, quantity):
        return self.add("/requests", **self.swap_body(planting, quantity))
