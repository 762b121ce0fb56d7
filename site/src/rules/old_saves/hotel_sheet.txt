# Firewall rules for Harbor View Hotel
# The first rule that matches decides. Replies to an allowed connection are allowed.

ZONE guest-zone = guests, tv-screens
ZONE office-zone = printer, file-server, office-pc, front-desk
ZONE payments-zone = payment-terminals
ZONE security-zone = cameras, video-recorder
ZONE building-zone = door-locks
OUTSIDE any-outside = every address off the site
OUTSIDE internet = any-outside except heating-engineer, camera-vendor, card-processor, phone-carrier, booking-system, it-support, cloud-office

01 BLOCK guests            -> payment-terminals any       # Guests must never reach the payment terminals.
02 BLOCK camera-vendor     -> door-locks        any       # The camera vendor must never reach the door locks.
03 BLOCK internet          -> cameras           any       # The internet must never reach the cameras.
04 ALLOW guests            -> internet          tcp/443   # For “Guest Wi-Fi”.
05 ALLOW guests            -> internet          tcp/80    # For “Guest Wi-Fi”.
06 ALLOW guests            -> internet          udp/53    # For “Guest Wi-Fi”.
07 ALLOW tv-screens        -> internet          tcp/443   # For “Streaming TV”.
08 ALLOW tv-screens        -> internet          udp/53    # For “Streaming TV”.
09 ALLOW office-pc         -> internet          tcp/443   # For “Office internet”.
10 ALLOW office-pc         -> internet          udp/53    # For “Office internet”.
11 ALLOW office-pc         -> printer           tcp/631   # For “Office printing”.
12 ALLOW front-desk        -> printer           tcp/631   # For “Office printing”.
13 ALLOW front-desk        -> booking-system    tcp/443   # For “Online bookings”.
14 ALLOW payment-terminals -> card-processor    tcp/443   # For “Card payments” and “Charge from the front desk”.
15 ALLOW front-desk        -> payment-terminals tcp/8443  # For “Charge from the front desk”.
16 ALLOW cameras           -> video-recorder    tcp/554   # For “Camera recording”.
17 ALLOW video-recorder    -> file-server       tcp/445   # For “Footage archive”.
18 ALLOW front-desk        -> door-locks        tcp/4001  # For “Key cards”.
19 ALLOW guest-zone        -> guest-zone        any       # Inside one zone, so it never meets the firewall.
20 ALLOW office-zone       -> office-zone       any       # Inside one zone, so it never meets the firewall.
21 ALLOW payments-zone     -> payments-zone     any       # Inside one zone, so it never meets the firewall.
22 ALLOW security-zone     -> security-zone     any       # Inside one zone, so it never meets the firewall.
23 ALLOW building-zone     -> building-zone     any       # Inside one zone, so it never meets the firewall.
24 BLOCK any               -> any               any       # Everything that wasn't chosen.
