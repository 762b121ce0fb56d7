# Firewall rules for Old Mill Hostel, as inherited
# The first rule that matches decides. Replies to an allowed connection are allowed.
# NOT IN FORCE: Guests must never reach the payment terminals. These rules still leave a route open.
# NOT IN FORCE: The heating engineer must never reach the door locks. These rules still leave a route open.

ZONE guest-zone = guests, tv-screens
ZONE office-zone = file-server, office-pc, front-desk
ZONE payments-zone = till, payment-terminals
ZONE security-zone = cameras, video-recorder
ZONE building-zone = door-locks, heating
ZONE printer-alone = printer
OUTSIDE any-outside = every address off the site
OUTSIDE internet = any-outside except heating-engineer, camera-vendor, card-processor, phone-carrier, booking-system, it-support, cloud-office

01 BLOCK internet          -> cameras           any       # The internet must never reach the cameras. But the camera vendor can still reach the cameras.
02 ALLOW guests            -> internet          tcp/443   # For “Guest Wi-Fi”.
03 ALLOW guests            -> internet          tcp/80    # For “Guest Wi-Fi”.
04 ALLOW guests            -> internet          udp/53    # For “Guest Wi-Fi”.
05 ALLOW guests            -> printer           tcp/631   # For “Guest printing”.
06 ALLOW tv-screens        -> front-desk        tcp/8443  # For “Bill on the TV”.
07 ALLOW office-pc         -> printer           tcp/631   # For “Office printing”.
08 ALLOW front-desk        -> printer           tcp/631   # For “Office printing”.
09 ALLOW printer           -> file-server       tcp/445   # For “Scan to the office”.
10 ALLOW office-pc         -> file-server       tcp/445   # For “Nightly backup”.
11 ALLOW file-server       -> cloud-office      tcp/443   # For “Nightly backup”.
12 ALLOW front-desk        -> payment-terminals tcp/8443  # For “Charge from the front desk”.
13 ALLOW payment-terminals -> card-processor    tcp/443   # For “Charge from the front desk”.
14 ALLOW cameras           -> video-recorder    tcp/554   # For “Camera recording”.
15 ALLOW camera-vendor     -> video-recorder    tcp/443   # For “Camera vendor login”.
16 ALLOW camera-vendor     -> video-recorder    tcp/22    # For “Camera vendor login”.
17 ALLOW video-recorder    -> file-server       tcp/445   # For “Footage archive”.
18 ALLOW front-desk        -> door-locks        tcp/4001  # For “Key cards”.
19 ALLOW heating-engineer  -> heating           tcp/443   # For “Heating engineer login”.
20 ALLOW guest-zone        -> guest-zone        any       # Inside one zone, so it never meets the firewall.
21 ALLOW office-zone       -> office-zone       any       # Inside one zone, so it never meets the firewall.
22 ALLOW payments-zone     -> payments-zone     any       # Inside one zone, so it never meets the firewall.
23 ALLOW security-zone     -> security-zone     any       # Inside one zone, so it never meets the firewall.
24 ALLOW building-zone     -> building-zone     any       # Inside one zone, so it never meets the firewall.
25 BLOCK any               -> any               any       # Everything that wasn't chosen.
