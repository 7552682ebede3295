#!/usr/bin/env python3
"""Measures how many public pages a second 16 readers get."""
import time
from concurrent.futures import ThreadPoolExecutor

from service import call, running


def measure_public_pages(name, versions):
    paths = [f"/public/releases/stable/{version}?locale=l7" for version in versions]
    started = time.monotonic()
    with ThreadPoolExecutor(16) as pool:
        pages = list(pool.map(lambda path: call("GET", path), paths))
    print(f"{len(pages) / (time.monotonic() - started):6.1f} public pages a second, {name}", flush=True)
    assert all(len(page["notes"]) == 45 for page in pages)


with running():
    measure_public_pages("over all releases", range(2, 201, 2))
    measure_public_pages("for the oldest", list(range(1, 11)) * 10)
    measure_public_pages("for the latest", list(range(191, 201)) * 3)
