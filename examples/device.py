"""A small client for README.md's examples, which expects the server that's started there.

A real client also repeats its requests and keeps its session alive, as PROTOCOL.md says.
"""
import socket
import struct
import time

MIX, REFUSED = 0x84, 0xFF


def mask_of(circuits):
    return sum(1 << circuit for circuit in set(circuits))


class Device:
    def __init__(self, name):
        """Joins as this person."""
        self.socket = socket.socket(type=socket.SOCK_DGRAM)
        self.socket.settimeout(2)
        self.socket.connect(("127.0.0.1", 9000))
        self.session, self.frame_number, self.revision = b"", 0, 0
        cookie = self._ask(0x01, bytes(40))
        self.session = self._ask(0x02, cookie + f"{name}-0123456789abcdef".encode())
        self.id = self.session[0]

    def subscribe(self, volumes):
        """Takes a percentage for each circuit to hear, as in {0: 100}."""
        self._choose(0x05, [volumes.get(circuit, 0) for circuit in range(32)])

    def listen_in(self, person):
        self._choose(0x0A, [person])

    def talk(self, circuits, level):
        self._send_frame(0x06, struct.pack(">I", mask_of(circuits)), level)

    def talk_privately(self, host, level):
        self._send_frame(0x07, bytes([host]), level)

    def set_patch(self, person, talk, listen):
        (revision,) = struct.unpack_from(">Q", self._ask(0x09, bytes([person])), 1)
        lists = (mask_of(talk), mask_of(listen))
        in_force = self._ask(0x08, struct.pack(">BQII", person, revision + 1, *lists))
        if struct.unpack_from(">II", in_force, 9) != lists:
            raise RuntimeError("another producer set this patch first")

    def hear(self):
        """Listens for 200 ms, and returns the first sample of each unread mix that has sound."""
        levels, deadline = [], time.monotonic() + 0.2
        while time.monotonic() < deadline:
            kind, fields = self._receive()
            if kind == MIX and any(fields[25:]):
                levels.append(struct.unpack_from(">h", fields, 25)[0])
        return levels

    def _choose(self, kind, choice):
        self.revision += 1
        self._ask(kind, struct.pack(">Q", self.revision) + bytes(choice))

    def _send_frame(self, kind, route, level):
        self.frame_number += 1
        samples = struct.pack(">h", level) * 480
        self._send(kind, struct.pack(">Q", self.frame_number) + route + samples)

    def _ask(self, kind, fields):
        """Returns the fields of the reply, and skips any mixes before it."""
        self._send(kind, fields)
        while True:
            reply_kind, reply = self._receive()
            if reply_kind != MIX:
                return reply

    def _send(self, kind, fields):
        self.socket.send(b"TB\1" + bytes([kind]) + self.session + fields)

    def _receive(self):
        datagram = self.socket.recv(2000)
        if datagram[3] == REFUSED:
            raise RuntimeError(f"refusal {datagram[4]}")
        return datagram[3], datagram[4:]
