#!/usr/bin/env python3
# Runs the built tool against mirrors on real sockets. It checks only what holds however busy the
# machine is. To time a larger batch, pass the number of names.
import asyncio
import sys

from harness import Mirror, Narrow, run_batch


class NarrowMirror(Narrow, Mirror):
    pass


class LengthlessMirror(Mirror):
    gives_length = False

    def record(self, name):
        return "v=1"

    async def send(self, writer, head, body):
        writer.write(b"HTTP/1.1 200 OK\r\n\r\n" + body)


async def main():
    # The floor is high so that no request is abandoned before its server has read it.
    limited = [Mirror(5, 0.01), Mirror(3, 0.1)]
    await run_batch(limited, 24, "--floor", "10s", "--cache-size", "1")
    assert all(mirror.peak_rate() <= mirror.rate for mirror in limited)

    silent, working = await run_batch([Mirror(100, None), Mirror(100, 0.05)], 4, "--parallel", "1")
    assert silent["failures"] == silent["requests"] >= 1 and silent["estimate_ms"] == 300, silent
    assert silent["wait_ms"] == min(900 * 2 ** silent["failures"], 10_000), silent
    assert working["estimate_ms"] >= 50, working

    # Each reply comes after its wait has run out.
    (slow,) = await run_batch([Mirror(100, 1.2)], 4, "--attempts", "1", "--ceiling", "1m")
    assert slow["requests"] == 4, slow

    # A record that takes longer than its wait to arrive isn't asked for again.
    (narrow,) = await run_batch([NarrowMirror(100)], 21, "--floor", "2s")
    assert narrow["requests"] == 21, narrow

    # A record that ends only when its connection closes is marked, and still exits with 0.
    await run_batch([LengthlessMirror(100, 0)], 1)

    # There are enough sockets for one request for each name, but not for all that stay open.
    crowded = [Mirror(1000, None), Mirror(1000, None), Mirror(1000, None), Mirror(1000, 0.05)]
    options = ["--parallel", "64", "--attempts", "1", "--ceiling", "5s"]
    await run_batch(crowded, 64, *options, max_files=100)

    # Most of the names wait longer than the floor for a socket, and that isn't the server's doing.
    options = ["--parallel", "512", "--floor", "5s"]
    (steady,) = await run_batch([Mirror(1000, 0.5)], 512, *options, max_files=50)
    assert steady["requests"] == 512 and steady["failures"] == 0, steady

    # Nor is it when many of the files that the tool may open were open before it started.
    pair = [Mirror(1000, None), Mirror(1000, 0.05)]
    options = ["--parallel", "512", "--floor", "2s"]
    _, healthy = await run_batch(pair, 2000, *options, max_files=256, inherited=100)
    assert healthy["requests"] == 2000 and healthy["failures"] == 0, healthy

    # The faster mirror lacks a tenth of the records.
    pair = [Mirror(100, 0.01, lacks=("3",)), Mirror(100, 0.08)]
    lagging, fresh = await run_batch(pair, 500, "--confirm", "2")
    assert lagging["lacked"] > 0 and fresh["lacked"] == 0, (lagging, fresh)

    # The mirror has moved twice, and is judged by the whole trip.
    store = Mirror(None, 0.05)
    front = Mirror(None, 0.05, moved_to=store)
    old = Mirror(100, 0.05, moved_to=front)
    (moved,) = await run_batch([old], 40, "--floor", "10s", unlisted=[front, store])
    assert moved["requests"] == 40 and moved["failures"] == 0 and moved["estimate_ms"] >= 150, moved

    # Redirects count toward the limit of the mirror that they lead to, even if it gave them.
    busy = Mirror(8, 0.01)
    busy.moved_to = busy
    summaries = await run_batch([Mirror(100, 0.01, moved_to=busy), busy], 24, "--floor", "10s")
    assert busy.peak_rate() <= busy.rate and not any(each["failures"] for each in summaries)

    # A name that's held at one of them may go to the other, but is fetched only once.
    assert len(busy.arrivals) == 24 + summaries[1]["requests"], summaries

    count = int(sys.argv[1]) if len(sys.argv) > 1 else 5000
    many = [Mirror(1_000_000, 0) for _ in range(50)]
    servers = await run_batch(many, count, "--parallel", "128")
    assert sum(server["cached"] for server in servers) == 16

    # Only the last mirror has the names that end in 00, so those may go round all of the others.
    many = [Mirror(1_000_000, 0, lacks=("00",)) for _ in range(49)] + [Mirror(1_000_000, 0)]
    await run_batch(many, count, "--parallel", "128", "--confirm", "all")

    # Every name takes as many redirects as can be allowed.
    chain = [Mirror(None, 0)]
    while len(chain) < 10:
        chain.append(Mirror(None, 0, moved_to=chain[-1]))
    many = [Mirror(1_000_000, 0, moved_to=chain[-1]) for _ in range(50)]
    await run_batch(many, count // 10, "--parallel", "128", "--redirects", "10", unlisted=chain)


asyncio.run(main())
