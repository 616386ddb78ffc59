"""Starts the built server and calls it, for the scripts here and in slow/."""
import http.client
import json
import os
import subprocess


class Server:
    token = None

    def __enter__(self):
        self.start()
        return self

    def __exit__(self, *_):
        self.kill()

    def start(self):
        self.process = subprocess.Popen(
            [os.environ["PROGRAM"]], stdout=subprocess.PIPE, stderr=subprocess.DEVNULL
        )
        assert self.process.stdout.readline(), "the server didn't start"
        self.connection = http.client.HTTPConnection("127.0.0.1", int(os.environ["PORT"]), 60)

    def kill(self):
        self.process.kill()
        self.process.wait()

    def call(self, method, path, body=None, status=200, key=None):
        headers = {"content-type": "application/json"}
        if key:
            headers["idempotency-key"] = key
        if self.token:
            headers["authorization"] = f"Bearer {self.token}"
        self.connection.request(method, path, None if body is None else json.dumps(body), headers)
        reply = self.connection.getresponse()
        text = reply.read()
        assert reply.status == status, (method, path, reply.status, text[:300])
        return json.loads(text) if text else None

    def sign_up(self, name):
        login = {"name": name, "password": "a long password"}
        self.token = self.call("POST", "/join", login)["token"]
