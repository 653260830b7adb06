"""A stand-in calendar and mail server on the loopback address, which deliver nothing.
`python3 servers.py holds run` runs that command against them, as README.md's example does."""
import http.server
import json
import os
import subprocess
import sys
import threading

holds, sent = [], []


class Services(http.server.BaseHTTPRequestHandler):
    def read(self, path, token):
        assert (self.path, self.headers["authorization"]) == (path, f"Bearer {token}")
        return json.loads(self.rfile.read(int(self.headers["content-length"])))

    def reply(self, value):
        body = json.dumps(value).encode()
        self.send_response(200)
        self.send_header("content-length", str(len(body)))
        self.end_headers()
        self.wfile.write(body)

    def do_PUT(self):
        holds[:] = self.read("/calendar/holds", "calendar-token")
        self.reply({})

    def do_POST(self):
        sent.append(self.read("/mail/messages", "mail-token"))
        self.reply({"status": "sent"})

    def log_message(self, *_):
        pass


def start():
    """Serves until this process ends, and sets the variables that tell the program where."""
    server = http.server.HTTPServer(("127.0.0.1", 0), Services)
    threading.Thread(target=server.serve_forever, daemon=True).start()
    url = f"http://127.0.0.1:{server.server_port}"
    os.environ.update(
        CALENDAR_URL=f"{url}/calendar",
        CALENDAR_TOKEN="calendar-token",
        MAIL_URL=f"{url}/mail",
        MAIL_TOKEN="mail-token",
    )


if __name__ == "__main__":
    start()
    sys.exit(subprocess.run(sys.argv[1:]).returncode)
