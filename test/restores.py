#!/usr/bin/env python3
"""Backs up and restores the built server's database, by the very commands that README.md gives."""
import pathlib
import random
import re
import subprocess

from two_servers import ADMIN, NEXT_SPRING, Project, call, ok, start, wait_for

README = (pathlib.Path(__file__).parent.parent / "README.md").read_text()
SECTION = README.split("\n## Backups\n")[1].split("\n## ")[0]
BACK_UP, RESTORE = re.findall(r"```sh\n(.*?)```", SECTION, re.DOTALL)

LISTS = ["members", "species", "beds", "plantings", "quotas", "requests", "packages", "warranties"]


def run(commands, succeeds=True):
    done = subprocess.run(["sh", "-c", commands], capture_output=True, text=True)
    assert (done.returncode == 0) == succeeds, done.stderr


class Server:
    def __enter__(self):
        self.process = start(0)
        wait_for(0)
        return self

    def __exit__(self, *_):
        self.process.terminate()
        self.process.wait()


def new_token(project, role):
    project.tokens[role] = ok(ADMIN, "POST", f"/accounts/{project.ids[role]}/token")["token"]
    return project.tokens[role]


def read_all(project):
    return [project.send("designer", "GET", path) for path in ["", *(f"/{each}" for each in LISTS)]]


def restore_after_a_theft():
    """A token is replaced after the backup, while a package is pending."""
    with Server():
        project = Project("theft")
        bed = project.add("/beds", name="Border", spacing_cm=60)
        aster, sedge = project.add_species("Aster"), project.add_species("Sedge")
        date = {"planted_on": NEXT_SPRING}
        asters = project.add("/plantings", bed_id=bed, species_id=aster, quantity=10, **date)
        project.send("designer", "PUT", f"/quotas/{aster}", {"minimum": 6})
        swap = {"planting_id": asters, "species_id": sedge, "quantity": 4, **date}
        package = f"/packages/{project.add('/packages', swaps=[swap])}"
        at_backup = read_all(project)
        run(BACK_UP)

        earlier = [*project.tokens.values(), new_token(project, "designer")]
        project.send("designer", "POST", f"{package}/reject", {"reason": "Too dull"})

    run(RESTORE)
    with Server():
        for token in earlier:
            status, body = call(token, "POST", f"{project.path}{package}/approve")
            assert status == 401, (status, body)
        new_token(project, "designer")

    with Server():
        assert read_all(project) == at_backup
        assert project.send("designer", "GET", package)["status"] == "pending"
        assert project.send("designer", "POST", f"{package}/approve")["status"] == "approved"

        # The database's own rules have come back too.
        raised = call(project.tokens["designer"], "PUT", f"{project.path}/quotas/{aster}", {"minimum": 7})
        assert raised[0] == 409, raised


def mix_tokens_backups_and_restores():
    """Whatever has happened, a token works only if it's its account's latest, with no restore since."""
    draw, dump = random.Random(1), pathlib.Path("backup.dump")
    accounts, issued, working, backups = [], [], {}, []
    for stop in ["restart", "restore", "failed restore"] * 5 + ["restart"]:
        with Server():
            steps = ["back up", *draw.choices(["add", "issue", "issue", "back up"], k=6)]
            for step in ["add", "issue", *draw.sample(steps, len(steps))]:
                if step == "add":
                    role = draw.choice(["designer", "contractor", "owner"])
                    accounts.append(ok(ADMIN, "POST", "/accounts", {"name": "Bo", "role": role})["id"])
                elif step == "issue":
                    account = draw.choice(accounts)
                    working[account] = ok(ADMIN, "POST", f"/accounts/{account}/token")["token"]
                    issued.append(working[account])
                else:
                    run(BACK_UP)
                    backups.append((dump.read_bytes(), [*accounts]))

                for token in issued:
                    status, _ = call(token, "GET", "/projects")
                    assert status == (200 if token in working.values() else 401), status

        saved, accounts_then = draw.choice(backups)
        if stop == "restore":
            dump.write_bytes(saved)
            run(RESTORE)
            accounts, working = [*accounts_then], {}
        elif stop == "failed restore":
            dump.write_bytes(saved[:-100])
            run(RESTORE, succeeds=False)


if __name__ == "__main__":
    mix_tokens_backups_and_restores()
    restore_after_a_theft()
