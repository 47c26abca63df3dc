<svg xmlns="http://www.w3.org/2000/svg" viewBox="-32 -32 64 64">
<rect x="-32" y="-32" width="64" height="64" rx="14" fill="#12172b"/>
<path fill="none" stroke="#ffd166" stroke-width="3.5" stroke-linejoin="round" d="M0.0 -26.0 -0.2 -25.7 -0.3 -24.8 -0.4 -23.2 -0.3 -21.2 -0.1 -18.6 0.3 -15.6 0.9 -12.3 1.7 -8.7 2.7 -5.0 3.8 -1.2 5.1 2.5 6.5 6.1 8.0 9.4 9.4 12.5 10.9 15.1 12.2 17.3 13.4 19.0 14.3 20.2 15.0 20.9 15.3 21.0 15.2 20.7 14.8 19.8 14.0 18.6 12.7 16.9 11.0 15.0 8.9 12.8 6.5 10.5 3.8 8.1 0.8 5.6 -2.4 3.2 -5.6 1.0 -8.8 -1.1 -12.0 -2.9 -15.0 -4.5 -17.7 -5.8 -20.0 -6.8 -22.0 -7.5 -23.4 -8.0 -24.4 -8.1 -24.7 -8.0 -24.5 -7.8 -23.6 -7.3 -22.2 -6.8 -20.2 -6.3 -17.7 -5.7 -14.8 -5.1 -11.4 -4.7 -7.8 -4.3 -3.9 -4.1 -0.0 -4.0 3.9 -4.1 7.8 -4.3 11.4 -4.7 14.8 -5.1 17.7 -5.7 20.2 -6.3 22.2 -6.8 23.6 -7.3 24.5 -7.8 24.7 -8.0 24.4 -8.1 23.4 -8.0 22.0 -7.5 20.0 -6.8 17.7 -5.8 15.0 -4.5 12.0 -2.9 8.8 -1.1 5.6 1.0 2.4 3.2 -0.8 5.6 -3.8 8.1 -6.5 10.5 -8.9 12.8 -11.0 15.0 -12.7 16.9 -14.0 18.6 -14.8 19.8 -15.2 20.7 -15.3 21.0 -15.0 20.9 -14.3 20.2 -13.4 19.0 -12.2 17.3 -10.9 15.1 -9.4 12.5 -8.0 9.4 -6.5 6.1 -5.1 2.5 -3.8 -1.2 -2.7 -5.0 -1.7 -8.7 -0.9 -12.3 -0.3 -15.6 0.1 -18.6 0.3 -21.2 0.4 -23.2 0.3 -24.8 0.2 -25.7Z"/>
</svg>
