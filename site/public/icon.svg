<svg xmlns="http://www.w3.org/2000/svg" viewBox="-32 -32 64 64">
  <circle r="32" fill="#14110e"/>
  <path d="M0-9Q12-21 0-31Q-12-21 0-9" fill="#2a6ee0" transform="rotate(0)"/>
  <path d="M0-9Q12-21 0-31Q-12-21 0-9" fill="#dc2a44" transform="rotate(45)"/>
  <path d="M0-9Q12-21 0-31Q-12-21 0-9" fill="#2a6ee0" transform="rotate(90)"/>
  <path d="M0-9Q12-21 0-31Q-12-21 0-9" fill="#dc2a44" transform="rotate(135)"/>
  <path d="M0-9Q12-21 0-31Q-12-21 0-9" fill="#2a6ee0" transform="rotate(180)"/>
  <path d="M0-9Q12-21 0-31Q-12-21 0-9" fill="#dc2a44" transform="rotate(225)"/>
  <path d="M0-9Q12-21 0-31Q-12-21 0-9" fill="#2a6ee0" transform="rotate(270)"/>
  <path d="M0-9Q12-21 0-31Q-12-21 0-9" fill="#dc2a44" transform="rotate(315)"/>
  <circle r="7" fill="#ffd560"/>
</svg>
