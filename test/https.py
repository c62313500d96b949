#!/usr/bin/env python3
# Runs the built tool against mirrors that speak real TLS, with a throwaway certificate.
import asyncio
import os
import shutil
import ssl
import subprocess
import sys

from harness import Mirror, Narrow, run_batch


class SecureMirror(Mirror):
    """Holds up its first handshakes, each for that many seconds in `stalls`."""

    scheme = "https"

    def __init__(self, rate, delay, stalls=(), moved_to=None):
        super().__init__(rate, delay, moved_to=moved_to)
        self.stalls = list(stalls)
        self.context = ssl.SSLContext(ssl.PROTOCOL_TLS_SERVER)
        self.context.load_cert_chain("cert.pem", "key.pem")

    async def serve(self, reader, writer):
        writer.transport.pause_reading()  # The client's hello is for `start_tls` to read.
        try:
            if self.stalls:
                await asyncio.sleep(self.stalls.pop(0))
            await writer.start_tls(self.context)
        except (OSError, asyncio.CancelledError):
            return writer.close()  # The tool stopped waiting, or the script is over.
        await super().serve(reader, writer)


class NarrowMirror(Narrow, SecureMirror):
    pass


def trust_new_certificate():
    command = (
        "openssl req -x509 -newkey ec -pkeyopt ec_paramgen_curve:P-256 -nodes -days 2"
        " -subj /CN=mirror -addext subjectAltName=IP:127.0.0.1"
        " -addext basicConstraints=critical,CA:FALSE -keyout key.pem -out cert.pem"
    )
    subprocess.run(command.split(), check=True, capture_output=True)
    os.environ["SSL_CERT_FILE"] = os.path.abspath("cert.pem")


async def main():
    limited = [SecureMirror(5, 0.01), SecureMirror(3, 0.1)]
    await run_batch(limited, 16, "--floor", "10s")
    assert all(mirror.peak_rate() <= mirror.rate for mirror in limited)

    # The first handshake ends after its wait. If the request gave up its place then and still left,
    # it would arrive just before the next one. A last attempt has to keep its place, and an earlier
    # one has to be closed unsent.
    for attempts, requests in [("1", 2), ("2", 3)]:
        stalled = SecureMirror(1, 0.01, stalls=[2.6])
        (summary,) = await run_batch([stalled], 2, "--floor", "2s", "--attempts", attempts)
        assert stalled.peak_rate() == 1 and len(stalled.arrivals) == 2, stalled.arrivals
        assert summary["requests"] == requests and summary["failures"] == 1, summary

    # Only the first request can give the record, and it stays open only if its write was seen.
    slow = SecureMirror(100, 2.5, stalls=[0, 60])
    (summary,) = await run_batch([slow], 1, "--floor", "2s", "--attempts", "2")
    assert len(slow.arrivals) == 1 and summary["estimate_ms"] == 300, summary

    # A record that has begun to arrive is seen to have, and isn't asked for again.
    (narrow,) = await run_batch([NarrowMirror(100)], 21, "--floor", "2s")
    assert narrow["requests"] == 21, narrow

    # The requests could take every file descriptor, and TLS needs some to load its roots.
    options = ["--parallel", "64", "--attempts", "1", "--ceiling", "5s"]
    await run_batch([SecureMirror(1000, 0.05)], 64, *options, max_files=50)

    # The same goes for those that are left when many were inherited.
    await run_batch([SecureMirror(1000, 0.05)], 64, *options, max_files=250, inherited=200)

    # Here they run out later, when the roots are loaded again.
    crowded = [SecureMirror(1000, None), SecureMirror(1000, None), SecureMirror(1000, 0.05)]
    await run_batch(crowded, 64, *options, max_files=100)

    # TLS needs those files just as much when only a redirect leads to it.
    store = SecureMirror(None, 0.05)
    moved = [Mirror(1000, 0.05, moved_to=store)]
    options = ["--parallel", "128", "--attempts", "1", "--ceiling", "5s"]
    await run_batch(moved, 128, *options, max_files=100, unlisted=[store])

    # A redirect from https to http isn't followed, so every name goes on to the other mirror.
    plain = Mirror(None, 0.01)
    pair = [SecureMirror(100, 0.01, moved_to=plain), SecureMirror(100, 0.01)]
    unsafe, _ = await run_batch(pair, 4, "--floor", "10s", unlisted=[plain])
    assert not plain.arrivals and unsafe["failures"] == unsafe["requests"] >= 1, unsafe


if not shutil.which("openssl") or sys.version_info < (3, 11):
    with open(os.environ["SKIP_FILE"], "w") as file:
        file.write("it needs the openssl command, and Python 3.11 or later")
else:
    trust_new_certificate()
    asyncio.run(main())
