#!/usr/bin/env python3
"""Runs the built server on a large register, over a real socket. The argument is the number of streets."""
import json
import os
import random
import socket
import subprocess
import sys
import time

STREETS = int(sys.argv[1]) if len(sys.argv) > 1 else 1000
PORT = int(os.environ["PORT"])
COMMAND = [
    os.environ["PROGRAM"],
    "--listen", f"127.0.0.1:{PORT}",
    "--register", "register.csv",
    "--towns", "towns.json",
]
HEADER = "id,street,number,letter,addition,postcode,town\n"
LONGEST_NAME = "é" * 100
TOWER_DOORS = 2000
TOWNS = [f"Dorp{chr(97 + town // 26)}{chr(97 + town % 26)}" for town in range(50)]
KERKSTRAAT_HOUSES = 125  # in each of those towns
FLOORS = {
    "H": ["-H", " huis", " begane grond"],
    "1": ["-1", " I", " first floor"],
    "2": ["-2", " II", " 2e verdieping"],
    "3": ["/3", "iii", " drie hoog"],
}


def postcode(street, number):
    return f"{1000 + street // 26}{chr(65 + street % 26)}{chr(65 + number // 10)}"


def write_towns():
    floors = {"0": ["-H"], "1": ["-1", "-I"], "2": ["-2", "-II"], "3": ["-3", "-III"]}
    towns = {town: {"floors": floors, "words": {"huis": ["-H"]}} for town in ["Stad"] + TOWNS}
    with open("towns.json", "w") as file:
        json.dump({**towns, LONGEST_NAME: {}}, file)


def write_register():
    with open("register.csv", "w", encoding="utf-8") as file:
        file.write(HEADER)
        for street in range(STREETS):
            for number in range(1, 51):
                for floor in FLOORS:
                    file.write(f"{street}.{number}.{floor},Laan {street},{number},,{floor},")
                    file.write(f"{postcode(street, number)},Stad\n")
        for at, town in enumerate(TOWNS):
            for number in range(1, KERKSTRAAT_HOUSES + 1):
                for floor in FLOORS:
                    file.write(f"{town}.{number}.{floor},Kerkstraat,{number},,{floor},")
                    file.write(f"{5000 + at}A{chr(65 + number // 10)},{town}\n")
        file.write(f"namesake,{TOWNS[0]},1,,,5000ZZ,{TOWNS[0]}\n")
        for door in range(TOWER_DOORS):
            file.write(f"tower{door},Toren,1,,{door},9999ZZ,Stad\n")
        for door in range(1000, 1020):
            file.write(f"{door:064},{LONGEST_NAME},99999,A,{door},9999ZY,{LONGEST_NAME}\n")


def expect_refused(register, towns, *messages):
    """Starts the server on these files, and expects it to end with each message."""
    with open("register.csv", "w") as file:
        file.write(register)
    with open("towns.json", "w") as file:
        json.dump(towns, file)
    run = subprocess.run(COMMAND, capture_output=True, text=True, timeout=30)
    assert run.returncode == 2, (register, towns, run)
    assert all(message in run.stderr for message in messages), (register, towns, run)


def check_bad_files_are_refused():
    one_door, towns = HEADER + "1,Dam,1,,,1012JS,Stad", {"Stad": {}}
    expect_refused(one_door, {"Stad": {"words": {"-1e etage": ["-O"]}}}, "Stad", "-1e etage")
    expect_refused(one_door + "\n2,Dam,1,,,1012JS,Stad\n", towns, "line 3")
    expect_refused("", towns, "no doors")
    cut_short = [one_door[:size] for size in range(1, len(one_door))]
    for register in cut_short + ["\n\n", "Access denied\n"]:
        expect_refused(register, towns, "can't use the register")


def ask(client, address):
    client.send(json.dumps({"address": address}).encode())
    return json.loads(client.recv(65536))


def check_lookups(client):
    rng = random.Random(1)
    count = 20_000
    start = time.monotonic()
    for _ in range(count):
        street, number, floor = rng.randrange(STREETS), rng.randint(1, 50), rng.choice(list(FLOORS))
        text = f"laan {street} {number}{rng.choice(FLOORS[floor])} {postcode(street, number)}"
        reply = ask(client, text)
        assert reply.get("id") == f"{street}.{number}.{floor}", (text, reply)
    print(f"{count / (time.monotonic() - start):.0f} lookups a second, one at a time")


def check_lookups_without_postcode(client):
    rng = random.Random(3)
    count = 500
    start = time.monotonic()
    for _ in range(count):
        at, number = rng.randrange(len(TOWNS)), rng.randint(1, KERKSTRAAT_HOUSES)
        floor = rng.choice(list(FLOORS))
        house = f"Kerkstraat {number}{rng.choice(FLOORS[floor])}"
        half = f"{5000 + at} {TOWNS[at]}"
        for text in [f"{house}, {TOWNS[at]}", f"{house}, {half}", f"{house}, NL-{half}, Nederland"]:
            reply = ask(client, text)
            assert reply.get("id") == f"{TOWNS[at]}.{number}.{floor}", (text, reply)
        reply = ask(client, house)
        assert reply["total"] == len(TOWNS) and len(reply["doors"]) == 10, (house, reply)
    print(f"{(time.monotonic() - start) * 1000 / (4 * count):.1f} ms a lookup without a postcode")


def check_largest_requests(client):
    for text, status in [
        ("9999ZZ 1", "choose"),
        ("9999ZZ 1-1999", "found"),
        ("9999ZZ 1 i i i i", "not_found"),
        ("9999ZZ " * 3 + "1 i " * 17, "disagreement"),  # The spare postcodes are read as a street.
        ("9999ZZ " + "1 " * 38, "not_found"),
        ("9999ZZ " * 3 + "stad 1 " * 17, "disagreement"),
        ("9999ZZ 1 " + "pl " * 37, "disagreement"),
        (f"{LONGEST_NAME} 99999 9999ZY {LONGEST_NAME}", "choose"),
        (f"{LONGEST_NAME} 99999A-1000, 9999 ZY {LONGEST_NAME}", "found"),
        ("Toren 1", "choose"),
        ("Toren 1 ii h" + " 1 h" * 18, "not_found"),
        ("Kerkstraat 1 ii h" + " 1 h" * 18, "not_found"),
        ("1 Kerkstraat " + "1000 Stad " * 19, "disagreement"),
        ("Kerkstraat 9998 II " + "1000 Stad " * 18, "not_found"),
        ("1 " + "pl " * 39, "unreadable"),
        (f"{LONGEST_NAME} 99999A-1000, 9999 {LONGEST_NAME}", "found"),
        ("NL-9999ZZ 1 ii h" + " 1 h" * 16 + " The Netherlands", "not_found"),
        ("1 Kerkstraat NL " + "1000 Stad " * 17 + "The Netherlands", "disagreement"),
        ("1 Kerkstraat " + "NL 1000 Stad " * 12 + "The Netherlands", "disagreement"),
        (f"{LONGEST_NAME} 99999A-1000, NL-9999 ZY {LONGEST_NAME}, The Netherlands", "found"),
        ("K' e r k s t r 1-2, 5000 AA D' o r p a a", "found"),
        ("9999ZZ 1 " + "s t r " * 12, "not_found"),  # An unknown street there is a suffix.
        ("1 " + "v' " * 19, "unreadable"),
        ("Dorpaa 1-2, 5000AA", "disagreement"),
        ("NL-5000AA Dorpaa" + " 1" * 34 + " The Netherlands", "disagreement"),
        ("9999ZZ 1-1999, NL".ljust(512), "found"),
        ("9999ZZ 1-1999,".ljust(511) + "NL", "bad_request"),
        ("1 " * 256, "unreadable"),
    ]:
        start = time.monotonic()
        reply = ask(client, text)
        print(f"{(time.monotonic() - start) * 1000:6.1f} ms for {ascii(text[:30])[:40]}")
        assert reply["status"] == status, (text, reply)
    tower = ask(client, "9999ZZ 1")
    assert tower["total"] == TOWER_DOORS and len(tower["doors"]) == 10, tower


def check_junk(client):
    rng = random.Random(2)
    parts = ["1000AA", "1", "2", "0", "9" * 20, "Laan", "Stad", "II", "e", "etage", "app", "hoog"]
    parts += ["Kerkstraat", "1000", "5000", " NL", " Holland", " Noord", " The Netherlands"]
    parts += [" ", " ", "-", "'", "²", "ß", "İ", "\u0308", "\0", "家", "😀"]
    for _ in range(5000):
        client.send(rng.randbytes(rng.randrange(40)))
        text = "".join(rng.choices(parts, k=rng.randrange(12)))
        assert ask(client, text)["status"] != "bad_request", text


def main():
    check_bad_files_are_refused()
    write_towns()
    write_register()
    start = time.monotonic()
    server = subprocess.Popen(COMMAND, stdout=subprocess.PIPE, text=True)
    try:
        ready = server.stdout.readline().strip()
        assert ready.startswith("listening"), ready
        print(f"{ready}, after {time.monotonic() - start:.1f} s")
        with socket.socket(socket.AF_INET, socket.SOCK_DGRAM) as client:
            client.connect(("127.0.0.1", PORT))
            client.settimeout(10)
            check_lookups(client)
            check_lookups_without_postcode(client)
            check_largest_requests(client)
            check_junk(client)
        server.terminate()
        assert server.wait(30) == 0
    finally:
        server.kill()


main()
