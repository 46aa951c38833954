#!/usr/bin/env python3
"""Backs up and restores the built server's database, by the very commands that README.md gives."""
import pathlib
import random
import subprocess

from harness import ADMIN, Garden, call, ok, readme_blocks, servers

BACK_UP, RESTORE = readme_blocks("Backups", "sh")

LISTS = ["members", "species", "beds", "plantings", "quotas", "requests", "packages", "warranties"]


def run(commands, succeeds=True):
    done = subprocess.run(["sh", "-c", commands], capture_output=True, text=True)
    assert (done.returncode == 0) == succeeds, done.stderr


def read_all(project):
    return [project.send("designer", "GET", path) for path in ["", *(f"/{each}" for each in LISTS)]]


def restore_after_a_theft():
    """A token is replaced after the backup, while a package is pending."""
    with servers():
        project = Garden("theft")
        swap = project.swap_body(project.plant_asters(10), 4)
        project.require_asters(6)
        package = f"/packages/{project.add('/packages', swaps=[swap])}"
        at_backup = read_all(project)
        run(BACK_UP)

        earlier = [*project.tokens.values(), project.new_token("designer")]
        project.send("designer", "POST", f"{package}/reject", {"reason": "Too dull"})

    run(RESTORE)
    with servers():
        for token in earlier:
            status, body = call(token, "POST", f"{project.path}{package}/approve")
            assert status == 401, (status, body)
        project.new_token("designer")

    with servers():
        assert read_all(project) == at_backup
        assert project.send("designer", "GET", package)["status"] == "pending"
        assert project.send("designer", "POST", f"{package}/approve")["status"] == "approved"

        # The database's own rules have come back too.
        quota = f"{project.path}/quotas/{project.aster}"
        raised = call(project.tokens["designer"], "PUT", quota, {"minimum": 7})
        assert raised[0] == 409, raised


def mix_tokens_backups_and_restores():
    """Whatever has happened, a token works only if it's its account's latest, with no restore since."""
    draw, dump = random.Random(1), pathlib.Path("backup.dump")
    accounts, issued, working, backups = [], [], {}, []
    for stop in ["restart", "restore", "failed restore"] * 5 + ["restart"]:
        with servers():
            steps = ["back up", *draw.choices(["add", "issue", "issue", "back up"], k=6)]
            for step in ["add", "issue", *draw.sample(steps, len(steps))]:
                if step == "add":
                    role = draw.choice(["designer", "contractor", "owner"])
                    accounts.append(ok(ADMIN, "POST", "/accounts", {"name": "Bo", "role": role})["id"])
                elif step == "issue":
                    account = draw.choice(accounts)
                    working[account] = ok(ADMIN, "POST", f"/accounts/{account}/token")["token"]
                    issued.append(working[account])
                else:
                    run(BACK_UP)
                    backups.append((dump.read_bytes(), [*accounts]))

                for token in issued:
                    status, _ = call(token, "GET", "/projects")
                    assert status == (200 if token in working.values() else 401), status

        saved, accounts_then = draw.choice(backups)
        if stop == "restore":
            dump.write_bytes(saved)
            run(RESTORE)
            accounts, working = [*accounts_then], {}
        elif stop == "failed restore":
            dump.write_bytes(saved[:-100])
            run(RESTORE, succeeds=False)


if __name__ == "__main__":
    mix_tokens_backups_and_restores()
    restore_after_a_theft()
