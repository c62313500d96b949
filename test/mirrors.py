#!/usr/bin/env python3
# Runs the built tool against mirrors on real sockets. It checks only what holds however busy the
# machine is. To time a larger batch, pass the number of names.
import asyncio
import bisect
import json
import os
import resource
import sys
import time


class Mirror:
    """Replies after `delay` seconds, or never if that's None."""

    def __init__(self, rate, delay):
        self.rate, self.delay, self.arrivals = rate, delay, []

    async def serve(self, reader, writer):
        try:
            name = (await reader.readuntil(b"\r\n\r\n")).split()[1][1:]
            self.arrivals.append(time.monotonic())
            if self.delay is None:
                await reader.read()
            else:
                await asyncio.sleep(self.delay)
                body = name + b" at " + self.url.encode()
                writer.write(b"HTTP/1.1 200 OK\r\nContent-Length: %d\r\n\r\n%s" % (len(body), body))
        except (asyncio.IncompleteReadError, ConnectionError):
            pass  # The tool stopped waiting.
        writer.close()

    def peak_rate(self):
        times = self.arrivals
        return max(bisect.bisect_left(times, start + 1) - at for at, start in enumerate(times))


async def run_batch(mirrors, count, *options, max_files=None):
    """Checks that every record is right, and returns the report's lines for the servers."""
    listeners = []
    for mirror in mirrors:
        listeners.append(await asyncio.start_server(mirror.serve, "127.0.0.1", 0, backlog=1024))
        mirror.url = "http://127.0.0.1:%d" % listeners[-1].sockets[0].getsockname()[1]
    with open("servers.json", "w") as file:
        json.dump([{"url": mirror.url, "max_per_second": mirror.rate} for mirror in mirrors], file)

    def limit_files():
        if max_files:
            resource.setrlimit(resource.RLIMIT_NOFILE, (max_files, max_files))

    names = [f"n{at}" for at in range(count)]
    pipe = asyncio.subprocess.PIPE
    start = time.monotonic()
    tool = await asyncio.create_subprocess_exec(
        os.environ["PROGRAM"], "servers.json", *options,
        stdin=pipe, stdout=pipe, preexec_fn=limit_files,
    )
    output, _ = await tool.communicate("\n".join(names).encode())
    print(f"{count} names, {len(mirrors)} servers: {time.monotonic() - start:.1f} s")
    for listener in listeners:
        listener.close()

    assert tool.returncode == 0, output[-2000:]
    lines = [json.loads(line) for line in output.splitlines()]
    assert len(lines) == count + len(mirrors)
    for name, line in zip(names, lines):
        assert line["name"] == name and line["record"] == f"{name} at {line['server']}", line
    return lines[count:]


async def main():
    # The floor is high so that no request is abandoned before its server has read it.
    limited = [Mirror(5, 0.01), Mirror(3, 0.1)]
    await run_batch(limited, 24, "--floor", "10s", "--cache-size", "1")
    assert all(mirror.peak_rate() <= mirror.rate for mirror in limited)

    silent, working = await run_batch([Mirror(100, None), Mirror(100, 0.05)], 4, "--parallel", "1")
    assert silent["failures"] == silent["requests"] >= 1 and silent["estimate_ms"] == 300, silent
    assert silent["wait_ms"] == min(900 * 2 ** silent["failures"], 10_000), silent
    assert working["estimate_ms"] >= 50, working

    # Each reply comes after its wait has run out.
    (slow,) = await run_batch([Mirror(100, 1.2)], 4, "--attempts", "1", "--ceiling", "1m")
    assert slow["requests"] == 4, slow

    # There are enough sockets for one request for each name, but not for all that stay open.
    crowded = [Mirror(1000, None), Mirror(1000, None), Mirror(1000, None), Mirror(1000, 0.05)]
    options = ["--parallel", "64", "--attempts", "1", "--ceiling", "5s"]
    await run_batch(crowded, 64, *options, max_files=100)

    count = int(sys.argv[1]) if len(sys.argv) > 1 else 5000
    many = [Mirror(1_000_000, 0) for _ in range(50)]
    servers = await run_batch(many, count, "--parallel", "128")
    assert sum(server["cached"] for server in servers) == 16


asyncio.run(main())
