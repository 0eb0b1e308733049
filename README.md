# One Track Through the Hills

A railway game, served as a JSON API. Rival owners run trains over one single-track line.

    stet build && tmp/main    # serves it at http://127.0.0.1:8080
