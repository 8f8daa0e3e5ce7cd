<svg xmlns="http://www.w3.org/2000/svg" viewBox="-34 -176 104 104">
  <path fill="#e23d30" d="M-12-148q-14-8-14-20q12 3 18 12q-5-13 0-20q10 6 11 18q2-9 9-13q3 10-1 20Z"/>
  <circle fill="#e23d30" cx="5" cy="-120" r="37"/>
  <ellipse fill="#fff6e6" cx="20" cy="-124" rx="17" ry="19"/>
  <circle fill="#2b211e" cx="19" cy="-128" r="6"/>
  <path fill="#3a2f2c" d="M31-120L53-114C51-101 39-96 29-103Z"/>
  <path fill="#e8b84a" d="M32-141C54-148 70-128 61-97C56-110 47-117 32-117Z"/>
</svg>
