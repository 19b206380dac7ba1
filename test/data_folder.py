#!/usr/bin/env python3
"""Tries who can open the built server's data folder, and that it opens those of older builds."""
import os

from harness import NAMES, PORT, Client, Server
from helpers import unpack_old_data


def other_users_cant_read_the_data():
    os.umask(0)
    with Server("private"):
        Client(NAMES[0]).expect("JOIN 0", "OK")
    for path in ["private", *(entry.path for entry in os.scandir("private"))]:
        assert os.stat(path).st_mode & 0o077 == 0, path


def two_servers_cant_share_a_folder():
    with Server("shared"):
        client = Client(NAMES[0])
        client.expect("JOIN 0", "OK")
        client.expect("CERTIFY 1 0 WRITE a", "COMMITTED 1")
        second = Server("shared", port=PORT + 1).start()
        try:
            assert second.wait(60) == 3
        finally:
            second.kill()
        client.expect("CERTIFY 2 1 WRITE a", "COMMITTED 2")


def data_from_before_reservations_still_opens():
    """The archive is the folder that an older build left, after JOIN 0 and these transactions."""
    unpack_old_data("before-reservations.tar.gz")
    with Server("older"):
        client = Client(NAMES[0])
        client.expect("RESERVE 3 60000 KEY a", "RESERVED 1")
        client.expect("CERTIFY 1 0 READ a RANGE c e WRITE a DATA x", "COMMITTED 1")
        client.expect("CERTIFY 2 0 READ a", f"CONFLICT 1 {NAMES[0]} 1 a")
        client.expect("CERTIFY 4 1 WRITE a", f"BLOCKED {NAMES[0]} 3")


def data_with_a_reservation_from_before_they_had_a_tally_still_opens():
    """The older build was sent JOIN 0, these two transactions, a RESERVE 3 of b, and FORGET 1."""
    unpack_old_data("before-reservation-tally.tar.gz")
    with Server("reserving"):
        client = Client(NAMES[0])
        client.expect("CERTIFY 1 0 WRITE a DATA x", "ERR forgotten")
        client.expect("CERTIFY 2 0 READ a", f"CONFLICT 1 {NAMES[0]} 1 a")
        assert client.fetch(0) == [f"1 {NAMES[0]} 1 AFTER 0 WRITE a DATA x".split()]
        client.expect("RELEASE 3", "OK")
        client.expect("RESERVE 4 60000 KEY b", "RESERVED 1")


other_users_cant_read_the_data()
two_servers_cant_share_a_folder()
data_from_before_reservations_still_opens()
data_with_a_reservation_from_before_they_had_a_tally_still_opens()
