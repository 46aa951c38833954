#!/usr/bin/env python3
"""Runs two copies of the built server on one database, races them, and sends the largest inputs."""
import datetime
import time
from concurrent.futures import ThreadPoolExecutor

from harness import ADMIN, NEXT_SPRING, TODAY, Garden, Project, call, ok, servers, years_after


def race_for_a_quota():
    """Each of 120 requests would pass alone, and the quota has room for 45."""
    project = Garden("race")
    plantings = [project.plant_asters(1) for _ in range(120)]
    project.require_asters(75)
    requests = [project.ask(planting, 1) for planting in plantings]

    def approve(request):
        path = f"{project.path}/requests/{request}/approve"
        return call(project.tokens["designer"], "POST", path, None, request % 2)

    with ThreadPoolExecutor(24) as pool:
        replies = list(pool.map(approve, requests))
    refusals = [body for status, body in replies if status != 200]
    assert len(refusals) == 75, len(refusals)
    for refusal in refusals:
        assert [each["code"] for each in refusal["obstacles"]] == ["below_quota"], refusal
    assert sorted(item["species"] for item in project.covered()) == ["Aster"] * 75 + ["Sedge"] * 45


def race_to_decide():
    """Each of 60 requests is approved, rejected and withdrawn at once."""
    project = Garden("decisions")
    asters = project.plant_asters(100)
    decisions = [
        ("designer", "approve", None),
        ("designer", "reject", {"reason": "Too dull"}),
        ("contractor", "withdraw", None),
    ]

    approved = 0
    with ThreadPoolExecutor(3) as pool:
        for turn in range(60):
            request = project.ask(asters, 1)

            def decide(place):
                role, verb, body = decisions[(turn + place) % 3]
                path = f"{project.path}/requests/{request}/{verb}"
                return call(project.tokens[role], "POST", path, body, place % 2)

            replies = list(pool.map(decide, range(3)))
            refusals = [(status, body.get("code")) for status, body in replies if status != 200]
            assert refusals == [(409, "already_decided")] * 2, replies
            [winner] = [body for status, body in replies if status == 200]
            assert project.send("owner", "GET", f"/requests/{request}") == winner
            approved += winner["status"] == "approved"

    covered = [(item["species"], item["plants"]) for item in project.covered()]
    assert covered == [("Aster", 100 - approved)] + [("Sedge", 1)] * approved, covered


def race_to_delete():
    """Each of 60 plantings is deleted as its request is withdrawn and another is made."""
    project = Garden("mistakes")

    kept = []
    with ThreadPoolExecutor(3) as pool:
        for turn in range(60):
            planting = project.plant_asters(1)
            first = project.ask(planting, 1)
            calls = [
                ("contractor", "POST", f"/requests/{first}/withdraw", None),
                ("designer", "DELETE", f"/plantings/{planting}", None),
                ("contractor", "POST", "/requests", project.swap_body(planting, 1)),
            ]

            def send(place):
                role, method, path, body = calls[place]
                return call(project.tokens[role], method, project.path + path, body, (turn + place) % 2)

            withdrawal, deletion, second = pool.map(send, range(3))
            assert withdrawal == (200, project.send("owner", "GET", f"/requests/{first}")), withdrawal
            assert (deletion[0], second[0]) in [(204, 404), (409, 201)], (deletion, second)
            if second[0] == 201:
                kept.append(planting)

    assert [item["planting_id"] for item in project.covered()] == kept


def race_packages():
    """Each of 40 packages and 40 lone requests takes two asters, and the quota has room for 25."""
    project = Garden("packages")
    asters = project.plant_asters(200)
    project.require_asters(150)
    paths = []
    for _ in range(40):
        paths.append(f"/packages/{project.add('/packages', swaps=[project.swap_body(asters, 1)] * 2)}")
        paths.append(f"/requests/{project.ask(asters, 2)}")

    def approve(place):
        path = f"{project.path}{paths[place]}/approve"
        reply = call(project.tokens["designer"], "POST", path, None, place // 2 % 2)

        # Others are being approved meanwhile, and half of a package would leave an odd number.
        assert project.send("owner", "GET", "/quotas")["items"][0]["plants"] % 2 == 0
        return reply

    with ThreadPoolExecutor(24) as pool:
        replies = list(pool.map(approve, range(80)))
    assert sorted(status for status, _ in replies) == [200] * 25 + [409] * 55
    for path, (status, body) in zip(paths, replies):
        shown = project.send("owner", "GET", path)
        statuses = {each["status"] for each in [shown, *shown.get("requests", [])]}
        assert statuses == {"approved" if status == 200 else "pending"}, shown
        assert status == 200 or {each["code"] for each in body["obstacles"]} == {"below_quota"}, body
    assert project.covered()[0]["plants"] == 150


def race_to_reschedule():
    """Each of 60 plantings is rescheduled twice as a swap of it is approved."""
    project = Garden("rain")
    later = [datetime.date(TODAY.year + 1, month, 1) for month in [6, 7]]

    with ThreadPoolExecutor(3) as pool:
        for turn in range(60):
            asters = project.plant_asters(10)
            request = project.ask(asters, 4)
            calls = [(f"/plantings/{asters}/reschedule", {"planted_on": str(day)}) for day in later]
            calls.append((f"/requests/{request}/approve", None))

            def send(place):
                path, body = calls[(turn + place) % 3]
                return ok(project.tokens["designer"], "POST", project.path + path, body, place % 2)

            list(pool.map(send, range(3)))
            left, sedges = project.covered()[-2:]
            ends = {str(day): str(years_after(day, 1)) for day in later}
            assert (left["plants"], left["ends_on"]) == (6, ends[left["planted_on"]]), left
            assert (sedges["plants"], sedges["planted_on"]) == (4, NEXT_SPRING), sedges
            assert sedges["ends_on"] == left["ends_on"], sedges


def race_a_new_token():
    """A stolen token adds plantings from 24 connections, until the admin replaces it."""
    project = Garden("theft")
    planting = project.planting_body(1)

    def plant_until_refused(thread):
        for _ in range(1000):
            path = project.path + "/plantings"
            status, _ = call(project.tokens["designer"], "POST", path, planting, thread % 2)
            if status != 201:
                return status

    with ThreadPoolExecutor(24) as pool:
        refusals = pool.map(plant_until_refused, range(24))
        time.sleep(0.3)
        ok(ADMIN, "POST", f"/accounts/{project.ids['designer']}/token")
        saved_by_then = len(project.covered())
        assert list(refusals) == [401] * 24
    saved_later = len(project.covered()) - saved_by_then
    assert saved_later == 0, saved_later


def swap_the_largest_planting_many_times():
    """Every field is at its limit, through a chain of 200 swaps."""
    name = "\N{HERB}" * 200
    project = Project(name, warranty_months=1200)
    bed = project.add("/beds", name=name, spacing_cm=100_000)
    original, *others = [project.add_species(each, 100_000) for each in [name, "Sedge", "Fern"]]
    latest = years_after(TODAY, 5)
    most = {"quantity": 1_000_000, "planted_on": str(latest)}
    first = planting = project.add("/plantings", bed_id=bed, species_id=original, **most)
    for turn in range(200):
        request = project.add(
            "/requests", planting_id=planting, species_id=others[turn % 2], note=name * 10, **most
        )
        planting = project.send("designer", "POST", f"/requests/{request}/approve")["replacement_id"]

    [item] = project.covered()
    assert (item["planting_id"], item["plants"]) == (planting, 1_000_000), item
    assert (item["species"], item["replaced_species"]) == ("Fern", "Sedge"), item
    assert (item["original_id"], item["original_species"]) == (first, name), item
    assert item["ends_on"] == str(years_after(latest, 100)), item
    assert len(project.send("owner", "GET", "/requests")["items"]) == 100


def reschedule_a_much_replaced_planting():
    """The cover of 1,000 replacements follows it there and back, through 200 chains of five swaps."""
    project = Garden("slip", warranty_months=1200)
    first = project.plant_asters(1_000_000)
    plantings = [first] * 200
    for species in [project.sedge, project.aster] * 2 + [project.sedge]:
        swaps = [project.swap_body(planting, 5_000, species) for planting in plantings]
        package = project.add("/packages", swaps=swaps)
        approved = project.send("designer", "POST", f"/packages/{package}/approve")
        plantings = [each["replacement_id"] for each in approved["requests"]]

    for day in [years_after(TODAY, 5), datetime.date.fromisoformat(NEXT_SPRING)]:
        began = time.monotonic()
        project.send("designer", "POST", f"/plantings/{first}/reschedule", {"planted_on": str(day)})
        assert time.monotonic() - began < 5, "rescheduling was slow"
        shown = [(item["planting_id"], item["planted_on"], item["ends_on"]) for item in project.covered()]
        assert shown == [(each, NEXT_SPRING, str(years_after(day, 100))) for each in plantings]


def decide_the_largest_package():
    """Each of 200 swaps has its own bed, planting and native, and every field is at its limit."""
    name = "\N{HERB}" * 200
    project = Project(name, warranty_months=1200)
    most = {"quantity": 1_000_000, "planted_on": str(years_after(TODAY, 5))}
    natives = [project.add_species(f"{name[3:]}{i:03}", 100_000) for i in range(200)]
    swaps = []
    for i, native in enumerate(natives):
        bed = project.add("/beds", name=name, spacing_cm=100_000)
        planting = project.add("/plantings", bed_id=bed, species_id=native, **most)
        project.send("designer", "PUT", f"/quotas/{native}", {"minimum": 1_000_000})
        swaps.append({"planting_id": planting, "species_id": natives[i - 1], **most})

    def post(role, path, body=None, key=None):
        began = time.monotonic()
        reply = call(project.tokens[role], "POST", project.path + path, body, key=key)
        assert time.monotonic() - began < 5, f"{path} was slow"
        return reply

    def post_twice(role, path, body=None):
        status, first = post(role, path, body, key=path)
        assert status in [200, 201], first
        assert post(role, path, body, key=path) == (status, first)
        return first

    package = {"note": name * 10, "swaps": swaps}
    sent = post_twice("contractor", "/packages", package)
    assert [quota["after"] for quota in sent["quotas"]] == [1_000_000] * 200
    unwanted = [project.add("/packages", **package) for _ in range(2)]
    approved = post_twice("designer", f"/packages/{sent['id']}/approve")
    assert [each["species_id"] for each in approved["requests"]] == natives[-1:] + natives[:-1]
    assert [item["species_id"] for item in project.covered()] == natives[-1:] + natives[:-1]

    status, blocked = post("designer", f"/packages/{unwanted[0]}/approve")
    assert (status, len(blocked["obstacles"])) == (409, 200), blocked
    post_twice("contractor", f"/packages/{unwanted[0]}/withdraw")

    # This reply has the reason 201 times, so it's too large to keep for a repeat.
    rejection = ("designer", f"/packages/{unwanted[1]}/reject", {"reason": name * 10}, "once")
    status, rejected = post(*rejection)
    assert [each["rejection_reason"] for each in rejected["requests"]] == [name * 10] * 200
    status, repeat = post(*rejection)
    assert (status, repeat["code"]) == (409, "already_done"), repeat


if __name__ == "__main__":
    with servers(2):
        race_for_a_quota()
        race_to_decide()
        race_to_delete()
        race_packages()
        race_to_reschedule()
        race_a_new_token()
        swap_the_largest_planting_many_times()
        reschedule_a_much_replaced_planting()
        decide_the_largest_package()
