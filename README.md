# Thin Ice Level Checker

A TCP server that checks the levels of a skating puzzle for its editor.

    stet build
    tmp/main --listen 127.0.0.1:7070
