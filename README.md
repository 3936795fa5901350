# Sensor gateway

A UDP server that keeps nothing for a sender until it has echoed a cookie.

    stet build
    tmp/main --listen 127.0.0.1:9000
