# Quarry Slab Match Exchange

A TCP server where stone workshops swap slabs.

    stet build
    WORKSHOPS=ann:$ANN_TOKEN,bo:$BO_TOKEN tmp/main --listen 127.0.0.1:7400
