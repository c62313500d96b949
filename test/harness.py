# What the scripts share: a mirror on a real socket, and a run of the built tool.
import asyncio
import bisect
import json
import os
import resource
import time


class Mirror:
    """Replies after `delay` seconds, or never if that's None. It has no record for a name that ends
    with one of `lacks`. If it has `moved_to` a host, which may be itself, it redirects each name
    there."""

    scheme = "http"
    gives_length = True

    def __init__(self, rate, delay, lacks=(), moved_to=None):
        self.rate, self.delay, self.lacks, self.arrivals = rate, delay, lacks, []
        self.moved_to, self.url = moved_to, None

    async def serve(self, reader, writer):
        try:
            name = (await reader.readuntil(b"\r\n\r\n")).split()[1][1:]
            self.arrivals.append(time.monotonic())
            if self.delay is None:
                await reader.read()
            elif self.moved_to and not (self.moved_to is self and name.startswith(b"moved/")):
                await asyncio.sleep(self.delay)
                location = self.moved_to.address_of(name.split(b"/")[-1].decode()).encode()
                writer.write(b"HTTP/1.1 301 Moved\r\nLocation: %s\r\n\r\n" % location)
            else:
                await asyncio.sleep(self.delay)
                body = self.record(name.decode()).encode()
                status = b"404 Not Found" if name.decode().endswith(self.lacks) else b"200 OK"
                head = b"HTTP/1.1 %s\r\nContent-Length: %d\r\n\r\n" % (status, len(body))
                await self.send(writer, head, body)
        except (asyncio.IncompleteReadError, ConnectionError):
            pass  # The tool stopped waiting.
        writer.close()

    def record(self, name):
        return f"{name} at {self.url}"

    async def send(self, writer, head, body):
        writer.write(head + body)

    def address_of(self, name):
        return f"{self.url}/moved/{name}"

    def peak_rate(self):
        times = self.arrivals
        return max(bisect.bisect_left(times, start + 1) - at for at, start in enumerate(times))


class Narrow:
    """Makes a mirror start each reply at once, over a link of 1 MB/s that its connections share.
    Its record for n20 is 3.5 MB."""

    def __init__(self, rate):
        super().__init__(rate, 0)
        self.link = asyncio.Lock()

    def record(self, name):
        return super().record(name).ljust(3_500_000 if name == "n20" else 100)

    async def send(self, writer, head, body):
        writer.write(head)
        for at in range(0, len(body), 50_000):
            piece = body[at : at + 50_000]
            async with self.link:
                await asyncio.sleep(len(piece) / 1e6)
            writer.write(piece)
            await writer.drain()


async def run_batch(mirrors, count, *options, max_files=None, inherited=0, unlisted=()):
    """Checks that every record is right and that there's no warning, and returns the report's lines
    for the servers. The tool starts with `inherited` more files open than it usually does.
    `unlisted` has the other hosts that redirects lead to."""
    listeners = []
    for mirror in [*mirrors, *unlisted]:
        listeners.append(await asyncio.start_server(mirror.serve, "127.0.0.1", 0, backlog=1024))
        mirror.url = f"{mirror.scheme}://127.0.0.1:{listeners[-1].sockets[0].getsockname()[1]}"
    with open("servers.json", "w") as file:
        json.dump([{"url": mirror.url, "max_per_second": mirror.rate} for mirror in mirrors], file)

    def limit_files():
        if max_files:
            resource.setrlimit(resource.RLIMIT_NOFILE, (max_files, max_files))

    names = [f"n{at}" for at in range(count)]
    files = [os.open(os.devnull, os.O_RDONLY) for _ in range(inherited)]
    pipe = asyncio.subprocess.PIPE
    start = time.monotonic()
    tool = await asyncio.create_subprocess_exec(
        os.environ["PROGRAM"], "servers.json", *options,
        stdin=pipe, stdout=pipe, stderr=pipe, pass_fds=files, preexec_fn=limit_files,
    )
    output, errors = await tool.communicate("\n".join(names).encode())
    print(f"{count} names, {len(mirrors)} servers: {time.monotonic() - start:.1f} s")
    for listener in listeners:
        listener.close()
    for file in files:
        os.close(file)

    assert tool.returncode == 0 and not errors, (output[-500:], errors)
    lines = [json.loads(line) for line in output.splitlines()]
    assert len(lines) == count + len(mirrors)
    for name, line in zip(names, lines):
        asked = source = next(mirror for mirror in mirrors if mirror.url == line["server"])
        while source.moved_to not in (None, source):
            source = source.moved_to
        path = f"moved/{name}" if asked.moved_to else name
        assert line["name"] == name and line["record"] == source.record(path), line
        fetched_from = source.address_of(name) if asked.moved_to else None
        assert line.get("fetched_from") == fetched_from, line
        assert line.get("may_be_cut_short", False) != source.gives_length, line
        lagging = {mirror.url for mirror in mirrors if name.endswith(mirror.lacks)}
        assert set(line.get("missing_at", [])) <= lagging, line
    for server in lines[count:]:
        lacked = sum(server["server"] in line.get("missing_at", []) for line in lines[:count])
        assert server.get("lacked", 0) == lacked, server
    return lines[count:]
