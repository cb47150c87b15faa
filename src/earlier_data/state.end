
4135948792 12425 24 2 4563
